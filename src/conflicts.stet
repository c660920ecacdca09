// Who can't be suggested as a reviewer, and why.
import ./names { Name, Person }
import ./roster { Roster, share_a_paper }

// Each paper is the last of its kind. Someone with several reasons has the first of these.
pub type Reason =
  | is_author
  | wrote_with_author(paper: Size)
  | wrote_with_reviewer(paper: Size, reviewer: Person)

pub type Bar = already_named | conflict(Reason)

// It begins with the authors' conflicts, and grows as each reviewer is named.
pub type Barred = Map<Person, Bar>

pub spec fn are_apart(roster: Roster, a: Person, b: Person) -> Bool {
  a != b and not share_a_paper(roster, a, b)
}

// Bars the manuscript's authors, and everyone who shares a paper with one.
pub fn of_authors(roster: Roster, authors: [Name]) -> Barred {
  claim every person: Person {
    result.has(person) == any author in authors { not are_apart(roster, person, author.person) }
  }

  people = Set.of(authors.map(name => name.person))
  var barred = Map<Person, Bar>()
  for person, paper in roster.last_shared(people) {
    barred[person] = :conflict(:wrote_with_author(paper))
  }

  for person in people { barred[person] = :conflict(:is_author) }
  barred
}

// Bars someone who has just been named, and everyone who shares a paper with them.
pub fn add_reviewer(edit barred: Barred, roster: Roster, reviewer: Person) {
  claim every person: Person {
    barred.has(person) == ((old barred).has(person) or not are_apart(roster, reviewer, person))
  }

  for person, paper in roster.coauthors(reviewer) {
    if barred.get(person) is some(bar) and not gives_way(bar, paper) { continue }
    barred[person] = :conflict(:wrote_with_reviewer(paper, reviewer))
  }

  barred[reviewer] = :already_named
}

// Whether sharing this paper with a reviewer is a better reason than the one that's known.
fn gives_way(bar: Bar, paper: Size) -> Bool {
  bar is :conflict(:wrote_with_reviewer(known, _)) and known < paper
}
