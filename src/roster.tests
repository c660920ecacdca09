// The rows aren't in the stated order, which is a, b, C, d.
const papers = """
  id,year,authors
  C,2001,"PARK, Jae; Ng; Park, J. H."
  d,2002,Ng & Wu
  a,2000,"Park, J.; Lee; Ng"
  b,2001,"Park, Jin; Park"
  """

fn sample_roster() -> Roster { Roster.of(field.read_papers(papers)) }

fn people(authors: Str) -> List<Person> { names.split(authors).map(name => name.person) }

test "a person has each of their papers once, and the first spelling on the last of them" {
  roster = sample_roster()
  expect roster.careers.size == 5
  expect roster.career(people("Park, J.")[0]) == Career { spelling: "PARK, Jae", papers: [0, 1, 2] }
  expect roster.career(people("Park")[0]) == Career { spelling: "Park", papers: [1] }
}

test "a person's coauthors are those on any of their papers, and not theirs in turn" {
  found = sample_roster().coauthors(people("Park, J.")[0])
  expect found.size == 4
  expect people("Park, J.; Lee; Ng; Park").map(person => found.get(person) else -1) == [2, 0, 2, 1]
}

test "someone who is on no paper has no coauthors" {
  expect sample_roster().coauthors(people("Young")[0]).is_empty()
}

test "each coauthor of an author has the last paper that they share with one" {
  shared = sample_roster().last_shared(Set.of(people("Lee; Wu; Young")))
  expect people("Lee; Park, J.; Ng; Wu; Park; Young").map(person => shared.get(person) else -1)
    == [0, 0, 3, 3, -1, -1]
}
