// Suggests reviewers from the editor's shortlist, and then from each school in turn, leaving out
// anyone with a conflict.
import big { Nat }
import ./conflicts { Barred, Reason, are_apart }
import ./names { Name, Person }
import ./roster { Roster }
import ./routes { Routes }
import ./school { Choice, School }
import ./survey { Survey }

// Unless the editor chooses a year, people count as active for this long after their last paper.
const active_years = 9

pub type Count = Int where it >= 1

pub data Request {
  count: Count,
  authors: List<Name>,
  active_since: Int?,
  shortlist: List<Name> = [],
}

// `branch` is none for the main chain, and `paper` is the reviewer's last in that school.
pub type Source = shortlist | school(branch: Size?, weight: Nat, paper: Size)

// In these two, the name is spelled as it's to be printed.
pub data Reviewer { name: Name, source: Source }
pub data Conflict { name: Name, reason: Reason }

// Who is named from the shortlist, and how many of its names that took.
data Sifted { named: List<Name>, considered: Size }

pub data Suggestions {
  roster: Roster,
  active_since: i128,         // A year may be any Int, so the default may not fit in one.
  reviewers: List<Reviewer>,  // In the order named.
  is_short: Bool,             // Whether there are fewer than were asked for.
  conflicts: List<Conflict>,  // Among the candidates and the shortlist, by person.
  outside: List<Name>,        // The authors who are on no paper, which may be typing mistakes.
}

spec fn are_all_apart(roster: Roster, named: [Reviewer]) -> Bool {
  every j in 0..named.size {
    every i in 0..j {
      are_apart(roster, named[i].name.person, named[j].name.person)
    }
  }
}

// Who is suggested from the first `end` names of the shortlist.
spec fn admitted(roster: Roster, request: Request, end: Int) -> [Name] {
  if not 0 < end <= request.shortlist.size { return [] }
  earlier = admitted(roster, request, end - 1)
  name = request.shortlist[end - 1]
  if earlier.size < request.count and is_free(roster, request.authors, earlier, name.person) {
    earlier + [name]
  } else {
    earlier
  }
}

spec fn is_free(roster: Roster, authors: [Name], named: [Name], person: Person) -> Bool {
  (every author in authors { are_apart(roster, person, author.person) })
    and every other in named { are_apart(roster, other.person, person) }
}

pub fn suggest(survey: Survey, request: Request) -> Suggestions {
  claim identical(result.roster, Roster.of(survey.field))

  // Nobody suggested is an author of the manuscript or shares a paper with one.
  claim every reviewer in result.reviewers {
    every author in request.authors {
      are_apart(result.roster, reviewer.name.person, author.person)
    }
  }

  // No two suggested share a paper, and nobody is suggested twice.
  claim are_all_apart(result.roster, result.reviewers)
  claim result.reviewers.size <= request.count

  // Everyone on the shortlist who can be is suggested, in its order and before anyone else.
  spec first = admitted(Roster.of(survey.field), request, request.shortlist.size)
  claim first.size <= result.reviewers.size
  claim every at, reviewer in result.reviewers {
    if at < first.size {
      reviewer.source is :shortlist and reviewer.name == result.roster.respell(first[at])
    } else {
      reviewer.source is :school(_, _, _)
    }
  }

  roster = Roster.of(survey.field)
  latest = survey.field.papers.last() else panic("a field with a route has papers")
  active_since = if request.active_since is some(year) {
    i128(year)
  } else {
    i128(latest.year) - active_years
  }

  schools = school.all(survey, roster, active_since)
  var barred = conflicts.of_authors(roster, request.authors)
  sifted = take_shortlist(request, roster, edit barred)
  left_out = conflicts_among(schools, request.shortlist[..sifted.considered], roster, barred)
  reviewers = sifted.named.map(name => Reviewer { name: roster.respell(name), source: :shortlist })
    + take_turns(schools, survey.routes, roster, barred, request.count - sifted.named.size)
  is_short = reviewers.size < request.count
  outside = on_no_paper(request.authors, roster)
  Suggestions { roster, active_since, reviewers, is_short, conflicts: left_out, outside }
}

// Being on the shortlist lifts no bar, and each person taken from it bars their coauthors.
fn take_shortlist(request: Request, roster: Roster, edit barred: Barred) -> Sifted {
  proved require every person: Person {
    barred.has(person) == not is_free(roster, request.authors, [], person)
  }

  claim result.named == admitted(roster, request, request.shortlist.size)
  claim result.named.size <= request.count
  claim every at, name in result.named {
    is_free(roster, request.authors, result.named[..at], name.person)
  }

  claim every person: Person {
    barred.has(person) == not is_free(roster, request.authors, result.named, person)
  }

  var named = List<Name>()
  for at, name in request.shortlist {
    invariant named == admitted(roster, request, at), named.size <= request.count
    invariant every i, each in named { is_free(roster, request.authors, named[..i], each.person) }
    invariant every person: Person {
      barred.has(person) == not is_free(roster, request.authors, named, person)
    }

    if named.size == request.count { return Sifted { named, considered: at } }
    if barred.has(name.person) { continue }
    conflicts.add_reviewer(edit barred, roster, name.person)
    named.push(name)
  }

  Sifted { named, considered: request.shortlist.size }
}

fn take_turns(
  take schools: List<School>,
  routes: Routes,
  roster: Roster,
  take barred: Barred,
  count: Int,
) -> List<Reviewer> {
  require count >= 0
  claim result.size <= count, are_all_apart(roster, result)
  claim every reviewer in result {
    person = reviewer.name.person
    reviewer.source is :school(_, _, _) and not (old barred).has(person)
  }

  var turns = Deque<School>(), named = List<Reviewer>()
  for each in take schools { turns.push_back(each) }
  while named.size < count {
    invariant every person, _ in old barred { barred.has(person) }
    invariant every reviewer in named {
      person = reviewer.name.person
      reviewer.source is :school(_, _, _) and not (old barred).has(person) and every other: Person {
        if not are_apart(roster, person, other) { barred.has(other) }
      }
    }

    var current = turns.pop_front() else break

    // Nobody stops being barred, so a school with nobody to name needs no more turns.
    Choice { candidate, weight } = current.take_heaviest(routes, barred) else continue
    conflicts.add_reviewer(edit barred, roster, candidate.person)
    source = Source.school(current.branch, weight, candidate.paper)
    named.push(Reviewer { name: roster.name(candidate.person), source })
    turns.push_back(current)
  }

  named
}

// The conflicts that the report lists, by person.
fn conflicts_among(
  schools: [School],
  shortlist: [Name],
  roster: Roster,
  barred: Barred,
) -> List<Conflict> {
  var found = Map<Person, Conflict>()
  for each in schools {
    for candidate in each.candidates() {
      person = candidate.person
      some(:conflict(reason)) = barred.get(person) else continue

      // A reviewer's coauthor is only listed if the editor asked for them.
      if reason is :wrote_with_reviewer(_, _) { continue }
      found[person] = Conflict { name: roster.name(person), reason }
    }
  }

  for name in shortlist {
    some(:conflict(reason)) = barred.get(name.person) else continue
    if found.has(name.person) { continue }
    found[name.person] = Conflict { name: roster.respell(name), reason }
  }

  var listed = found.values()
  listed.sort_by(conflict => conflict.name.person)
  listed
}

fn on_no_paper(authors: [Name], roster: Roster) -> List<Name> {
  var seen = Set<Person>(), outside = List<Name>()
  for name in authors {
    if not roster.careers.has(name.person) and seen.add(name.person) { outside.push(name) }
  }

  outside
}
