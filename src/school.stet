// A school is the main chain or a branch. It offers its candidates for reviewer, heaviest first.
import big { Nat }
import ./names { Person }
import ./roster { Roster }
import ./survey { Survey }

pub data Candidate {
  person: Person,
  last_year: Int,     // Of the person's last paper anywhere.
  paper: Size,        // Their last paper in this school.
  stops: List<Size>,  // The school's nodes that hold their papers, in the school's order.
  weight: Nat,        // How many routes pass one of those.
}

pub type School {
  pub readonly branch: Size?,  // Its position among the branches, unless it's the main chain.
  waiting: Heap<Candidate>,
}

// The schools in the report's order.
pub fn all(survey: Survey, roster: Roster, active_since: i128) -> List<School> {
  var schools: List<School> = [School.of(none, survey, roster, active_since)]
  for at in 0..survey.branches.size { schools.push(School.of(at, survey, roster, active_since)) }
  schools
}

fn School.of(branch: Size?, survey: Survey, roster: Roster, active_since: i128) -> School {
  // The nodes that a branch leaves and joins belong to a school that's shown before it.
  nodes = if branch is some(at) { survey.branches[at].own } else { survey.main.nodes }
  var found = Map<Person, Candidate>()
  for node in nodes {
    for paper in survey.node(node).papers {
      for person in roster.bylines[paper] {
        last_year = survey.field.papers[roster.career(person).last_paper()].year
        if last_year < active_since { continue }
        edit candidate = found.get_or_insert_by(person, () => Candidate {
          person,
          last_year,
          paper,
          stops: [],
          weight: Nat.zero(),
        })

        candidate.paper = max(candidate.paper, paper)
        if candidate.stops.last() != node { candidate.stops.push(node) }
      }
    }
  }

  var candidates = found.values()
  for edit candidate in candidates {
    candidate.weight = survey.routes.through_any(candidate.stops)
  }

  School { branch, waiting: Heap.of(candidates, is_ahead) }
}

// The candidates who haven't been taken or passed over, in no order.
pub fn School.candidates(self) -> [Candidate] { @waiting.unordered() }

// Takes the heaviest candidate who isn't barred, and drops those who were passed over.
pub fn School.take_heaviest(edit self, barred: Set<Person>) -> Candidate? {
  while @waiting.pop(is_ahead) is some(candidate) {
    if not barred.has(candidate.person) { return candidate }
  }

  none
}

fn is_ahead(a: Candidate, b: Candidate) -> Bool {
  order = a.weight.compare(b.weight)
  if order != 0 { return order > 0 }
  if a.last_year != b.last_year { a.last_year > b.last_year } else { a.person < b.person }
}
