// Who wrote each of a field's papers, and which papers each person wrote.
import ./field { Field }
import ./names { Person }

pub data Career {
  spelling: Text,      // As on the last paper.
  papers: List<Size>,  // Positions in the field's papers, in order.
} where papers.size > 0

pub fn Career.last_paper(self) -> Size { @papers[@papers.size - 1] }

pub type Roster {
  pub readonly bylines: List<List<Person>>,  // By paper. A byline may name a person twice.
  pub readonly careers: Map<Person, Career>,
}

pub fn Roster.of(field: Field) -> Roster {
  var bylines = List<List<Person>>(), careers = Map<Person, Career>()
  for at, paper in field.papers {
    byline = names.split(paper.authors)
    for name in byline {
      edit career = careers.get_or_insert_by(name.person, () => Career {
        spelling: name.spelling,
        papers: [at],
      })

      if career.last_paper() != at {
        career.spelling = name.spelling
        career.papers.push(at)
      }
    }

    bylines.push(byline.map(name => name.person))
  }

  Roster { bylines, careers }
}

pub fn Roster.career(self, person: Person) -> read Career {
  @careers.get(person) else panic("the person is on a paper")
}

// Everyone who is on a paper with this person, and the person too.
pub fn Roster.coauthors(self, person: Person) -> Set<Person> {
  var found = Set<Person>()
  for paper in @career(person).papers { found.extend(@bylines[paper]) }
  found
}

// Everyone who is on a paper that one of these authors is on, with the last such paper.
pub fn Roster.last_shared(self, authors: Set<Person>) -> Map<Person, Size> {
  var papers = Map<Person, Size>()
  for at, byline in @bylines {
    if not byline.any(person => authors.has(person)) { continue }
    for person in byline { papers[person] = at }
  }

  papers
}
