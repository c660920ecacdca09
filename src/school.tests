import random
import ./field
import ./model { Model }
import ./samples { field_from_csv, survey_of }

const paper_count = 16

// Each paper cites up to two of the four before it, so that chains are long and people have several
// papers on them. Paper n is from year n.
fn long_field(seed: u64) -> field.Field {
  var rng = random.new(seed), papers = "id,year,authors\n", citations = "citing,cited\n1,0\n"
  for paper in 0..paper_count {
    papers.add("{paper},{paper},N{rng.below(6)} & N{rng.below(6)}\n")
    for _ in 0..min(rng.below(4), 2) {
      citations.add("{paper},{max(paper - 1 - rng.below(4), 0)}\n")
    }
  }

  field_from_csv(papers, citations)
}

test "candidates come in the order of their true weights, whatever their estimates" (seed: u64) {
  found = survey_of(long_field(seed), branches: 2)
  listed = Model.of(found.routes.network)
  var schools = all(found, Roster.of(found.field), 0)
  for edit each in schools {
    expected = each.candidates()
      .map(one => (-listed.through_any(one.stops), -one.last_year, one.person))
      .sorted()
    for (negated_weight, _, person) in expected {
      taken = each.take_heaviest(found.routes, Map()) else panic("a candidate is left")
      expect taken.candidate.person == person
      expect "{taken.weight}" == "{-negated_weight}"
    }

    expect each.take_heaviest(found.routes, Map()) is none
  }
}

// A team writes every 25th paper, which the papers after it cite, and a member signs so many tenths
// of those.
fn team_field(seed: u64, tenths: Int) -> field.Field {
  var rng = random.new(seed), papers = "id,year,authors\n", citations = "citing,cited\n"
  members = List.filled_by(120, number => "M{number}")
  for paper in 0..300 {
    byline = if paper % 25 == 0 {
      members.filter(_ => rng.below(10) < tenths)
    } else {
      ["N{rng.below(40)}"]
    }

    papers.add("{paper},{paper},{byline.join(";")}\n")
    citations.add("{paper},{max(paper - 1, 0) / 25 * 25}\n")
    for _ in 0..3 {
      citations.add("{paper},{max(paper - 1 - rng.below(80), 0)}\n")
    }
  }

  field_from_csv(papers, citations)
}

test "a large team comes in the order of its true weights, whoever is barred" {
  supplied = team_field(u64(each(0..4)), each(3, 5, 8))
  found = survey_of(supplied)
  var school = School.of(none, found, Roster.of(found.field), 0)
  var expected = school.candidates()
    .map(one => Entry { candidate: one, estimate: :weighed(found.routes.through_any(one.stops)) })
  expected.sort_with(is_ahead)
  people = expected.map(entry => copy entry.candidate.person)
  sevens = people.filter(person => person.surname.ends_with("7"))
  barred = Map.of(sevens, person => (copy person, conflicts.Bar.already_named))
  for Entry { candidate, estimate } in expected {
    if barred.has(candidate.person) { continue }
    expect school.take_heaviest(found.routes, barred)
      == Choice { candidate, weight: estimate.count() }
  }

  expect school.take_heaviest(found.routes, barred) is none
}
