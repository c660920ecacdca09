// Who wrote each of a field's papers, and which papers each person wrote.
import ./field { Field }
import ./names { Name, Person }

pub data Career {
  spelling: Text,      // As on the last paper.
  papers: List<Size>,  // Positions in the field's papers, in order.
} where papers.size > 0

pub fn Career.last_paper(self) -> Size { @papers[@papers.size - 1] }

pub type Roster {
  pub readonly bylines: List<List<Person>>,  // By paper. A byline may name a person twice.
  pub readonly careers: Map<Person, Career>,
}
  claim every person: Person {
    every paper: Size {
      is_on(@bylines, person, paper) == has_written(@careers, person, paper)
    }
  }

spec fn is_on(bylines: [List<Person>], person: Person, paper: Size) -> Bool {
  paper < bylines.size and bylines[paper].has(person)
}

spec fn has_written(careers: Map<Person, Career>, person: Person, paper: Size) -> Bool {
  careers.get(person) is some(career) and career.papers.has(paper)
}

pub spec fn share_a_paper(roster: Roster, a: Person, b: Person) -> Bool {
  any byline in roster.bylines { byline.has(a) and byline.has(b) }
}

pub fn Roster.of(field: Field) -> Roster {
  claim result.bylines.size == field.papers.size
  claim every at, paper in field.papers {
    result.bylines[at] == names.split(paper.authors).map(name => name.person)
  }

  var bylines = List<List<Person>>(), careers = Map<Person, Career>()
  for at, paper in field.papers {
    invariant bylines.size == at
    invariant every done in 0..at {
      bylines[done] == names.split(field.papers[done].authors).map(name => name.person)
    }

    invariant every person: Person {
      every done: Size {
        is_on(bylines, person, done) == has_written(careers, person, done)
      }
    }

    byline = names.split(paper.authors)
    for place, name in byline {
      invariant every person: Person {
        every done: Size {
          has_written(careers, person, done)
            == (is_on(bylines, person, done)
              or (done == at and any i in 0..place { byline[i].person == person }))
        }
      }

      edit career = careers.get_or_insert_by(name.person, () => Career {
        spelling: name.spelling,
        papers: [at],
      })

      if career.last_paper() != at {
        career.spelling = name.spelling
        career.papers.push(at)
      }
    }

    bylines.push(byline.map(name => name.person))
  }

  Roster { bylines, careers }
}

pub fn Roster.career(self, person: Person) -> read Career {
  @careers.get(person) else panic("the person is on a paper")
}

// The name of someone who is on a paper.
pub fn Roster.name(self, person: Person) -> Name {
  Name { person, spelling: @career(person).spelling }
}

// Someone whom the editor listed is spelled as in the papers, unless they're on none.
pub fn Roster.respell(self, listed: Name) -> Name {
  claim result.person == listed.person

  if @careers.has(listed.person) { @name(listed.person) } else { listed }
}

// Everyone who is on a paper that this person is on, with the last such paper.
pub fn Roster.coauthors(self, person: Person) -> Map<Person, Size> {
  claim every other: Person { result.has(other) == share_a_paper(self, person, other) }

  var found = Map<Person, Size>()
  career = @careers.get(person) else return found
  papers = career.papers
  for at, paper in papers {
    invariant every other: Person {
      found.has(other) == any i in 0..at { is_on(@bylines, other, papers[i]) }
    }

    for other in @bylines[paper] { found[other] = paper }
  }

  // The person is on each paper of their career, so everyone found shares one with them.
  prove every paper in papers {
    has_written(@careers, person, paper) and is_on(@bylines, person, paper)
  }

  found
}

// Everyone who is on a paper that one of these authors is on, with the last such paper.
pub fn Roster.last_shared(self, authors: Set<Person>) -> Map<Person, Size> {
  claim every person: Person {
    result.has(person) == any author in authors { share_a_paper(self, person, author) }
  }

  var papers = Map<Person, Size>()
  for at, byline in @bylines {
    invariant every person: Person {
      papers.has(person) == any done in 0..at {
        @bylines[done].has(person) and @bylines[done].any(each => authors.has(each))
      }
    }

    if not byline.any(person => authors.has(person)) { continue }
    for person in byline { papers[person] = at }
  }

  papers
}
