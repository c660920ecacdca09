import random
import ./model { Model }
import ./samples { Sample, field_from_csv, field_of, node_named, paper_count, survey_of }

// A few people, in the order that settles ties, each with two spellings.
table Writer | plain: Str | loud: Str {
  abe        | "Abe"      | "ABE"
  cruz       | "Cruz, M." | "CRUZ, Mia"
  ito        | "ito"      | "ITO"
  park       | "Park"     | "PARK"
  park_j     | "Park, J." | "PARK, Jae"
  park_k     | "park, k." | "PARK, Kim"
  wu         | "Wu"       | "WU"
}

type Wanted = Int where 1 <= it <= 8
type Since = Int where 2000 <= it <= 2004
type BranchCount = Int where 0 <= it <= 4

data Case {
  sample: Sample,
  bylines: [(Writer, Writer?); paper_count],  // By the number in the paper's id.
  authors: (Writer?, Writer?),
  shortlist: [Writer?; 4],
  count: Wanted,
  since: Since?,
  branches: BranchCount,
}

fn Case.byline(self, number: Int) -> List<Writer> {
  (first, second) = @bylines[number]
  if second is some(other) and number % 3 != 0 { [first, other] } else { [first] }
}

fn Case.submitters(self) -> List<Writer> { [@authors.0, @authors.1].filter_map(each => each) }

fn Case.proposed(self) -> List<Writer> { @shortlist.filter_map(each => each) }

// A shortlist leaves the schools little to choose from, so each case is tried without it too.
fn Case.without_shortlist(self) -> Case { Case { ..self, shortlist: [none; 4] } }

fn Writer.spelled_on(self, number: Int) -> Str {
  if number % 2 == 0 { @plain } else { @loud }
}

fn Writer.person(self) -> Person { names.split(@plain)[0].person }

fn Case.survey(self, seed: u64) -> Survey? {
  var rng = random.new(seed), papers = List<Text>()
  for number, year in @sample.years {
    authors = @byline(number).map(writer => "{writer.spelled_on(number)}").join(" & ")
    papers.push("p{number},{year},\"{authors}\"")
  }

  var citations = @sample.supplied().map(((cited, citing)) => "{cited},{citing}")
  rng.shuffle(edit papers)
  rng.shuffle(edit citations)
  supplied =
    field_from_csv("id,year,authors\n{papers.join("\n")}", "cited,citing\n{citations.join("\n")}")
  survey_of(supplied, branches: @branches) catch _ { none }
}

fn Case.request(self) -> Request {
  authors = names.split(@submitters().map(writer => "{writer.loud}").join(";"))
  shortlist = names.split(@proposed().map(writer => "{writer.plain}").join(";"))
  Request { count: @count, authors, active_since: @since.map(year => Int(year)), shortlist }
}

// The rest is a slow model of the rules. It knows papers by the numbers in their ids.
fn Case.papers_of(self, writer: Writer) -> List<Int> {
  List
    .filled_by(paper_count, number => Int(number))
    .filter(number => @byline(number).has(writer))
    .sorted_by(number => (@sample.years[number], number))
}

// As on their last paper, or else as in the shortlist.
fn Case.name_of(self, writer: Writer) -> Name {
  spelling = if @papers_of(writer).last() is some(last) {
    writer.spelled_on(last)
  } else {
    writer.plain
  }

  Name { person: writer.person(), spelling }
}

fn Case.last_year(self, writer: Writer) -> Int {
  @sample.years[@papers_of(writer).last() else panic("a candidate has a paper")]
}

fn Case.last_shared(self, writer: Writer, others: [Writer]) -> Int? {
  @papers_of(writer).last_where(number => @byline(number).any(other => others.has(other)))
}

fn position(found: Survey, number: Int) -> Size {
  found.field.find("p{number}") else panic("listed")
}

// The writer's papers in this school, or none if the writer isn't active.
fn Case.school_papers(self, found: Survey, turn: Int, writer: Writer) -> List<Int> {
  since = @since else (@sample.years.max() else panic("there are papers")) - 9
  if not @papers_of(writer).any(number => @sample.years[number] >= since) { return [] }
  shown = [copy found.main.nodes] + found.branches.map(branch => branch.chain().nodes)
  @papers_of(writer)
    .filter(number => shown.find_where(nodes => nodes.has(node_named(found, "p{number}"))) == turn)
}

// Those who are suggested from the shortlist.
fn Case.slow_shortlist(self) -> List<Writer> {
  var named = List<Writer>()
  for writer in @proposed() {
    avoided = @submitters() + named
    if not avoided.has(writer) and @last_shared(writer, avoided) is none { named.push(writer) }
  }

  named.first_items(@count)
}

// The shortlist, up to the person who takes the last place.
fn Case.considered(self) -> List<Writer> {
  listed = @proposed()
  last = @slow_shortlist().get(@count - 1) else return listed
  listed.first_items((listed.find(last) else panic("they're on the shortlist")) + 1)
}

// Each other reviewer, with their school's place in the report, their weight and their last paper
// there.
fn Case.slow_choice(self, found: Survey) -> List<(Writer, Int, Int, Int)> {
  listed = Model.of(found.routes.network)
  var avoided = @submitters() + @slow_shortlist(), named = List<(Writer, Int, Int, Int)>()
  for _ in Writer.all {
    for turn in 0..=found.branches.size {
      var free = List<(Writer, Int, Int, Int)>()
      for writer in Writer.all {
        papers = @school_papers(found, turn, writer)
        last = papers.last() else continue
        if avoided.has(writer) or @last_shared(writer, avoided) is not none { continue }
        free.push(
          (writer, turn, listed.through_any(papers.map(n => node_named(found, "p{n}"))), last)
        )
      }

      best = free.min_by(each => (-each.2, -@last_year(each.0), Int(each.0))) else continue
      avoided.push(best.0)
      named.push(best)
    }
  }

  named.first_items(@count - @slow_shortlist().size)
}

test "the reviewers are those of a slow model, whatever the order of the rows" (
  drawn: Case,
  seed: u64,
) {
  case = each(drawn, drawn.without_shortlist())
  found = case.survey(seed) else return
  suggested = suggest(found, case.request())
  expected = case.slow_choice(found)
  first = case.slow_shortlist()
  expect suggested.reviewers.size == first.size + expected.size
  expect suggested.is_short == (first.size + expected.size < case.count)
  for at, writer in first {
    reviewer = suggested.reviewers[at]
    expect reviewer.source is :shortlist and reviewer.name == case.name_of(writer)
  }

  for at, (writer, turn, weight, last) in expected {
    reviewer = suggested.reviewers[first.size + at]
    :school(branch, count, paper) = reviewer.source else panic("the rest are from the schools")
    expect reviewer.name == case.name_of(writer)
    expect (branch else -1) == turn - 1
    expect "{count}" == "{weight}"
    expect paper == position(found, last)
  }
}

test "each candidate with a conflict, and each person passed over on the shortlist, is listed once" (
  drawn: Case,
  seed: u64,
) {
  case = each(drawn, drawn.without_shortlist())
  found = case.survey(seed) else return
  authors = case.submitters()
  first = case.slow_shortlist()
  var expected = List<(Person, Reason)>()
  for writer in Writer.all {
    papers =
      List.filled_by(found.branches.size + 1, turn => case.school_papers(found, turn, writer))
    is_passed_over = case.considered().has(writer) and not first.has(writer)
    if papers.all(each => each.is_empty()) and not is_passed_over { continue }
    if authors.has(writer) {
      expected.push((writer.person(), :is_author))
    } else if case.last_shared(writer, authors) is some(number) {
      expected.push((writer.person(), :wrote_with_author(position(found, number))))
    } else if is_passed_over {
      number = case.last_shared(writer, first) else panic("there's no other reason")
      [other] = case.byline(number).filter(each => each != writer) else panic("it has two authors")
      reason = Reason.wrote_with_reviewer(position(found, number), other.person())
      expected.push((writer.person(), reason))
    }
  }

  conflicts = suggest(found, case.request()).conflicts
  expect conflicts.map(conflict => (copy conflict.name.person, copy conflict.reason)) == expected
}

test "the default year is exact, however early the papers are" {
  low = Int.min_value()
  supplied = field_of("a,{low} b,{low + 1}", "a>b")
  found = survey_of(supplied)
  expect suggest(found, Request { count: 1, authors: [], active_since: none }).active_since
    == i128(low) - 8
}
