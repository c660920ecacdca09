// A school is the main chain or a branch. It offers its candidates for reviewer, heaviest first.
// An exact weight can take a pass over the whole field, so each candidate waits with an estimate
// that's never too low, and is only weighed on reaching the front.
import big { Nat }
import ./hubs
import ./names { Person }
import ./roster { Roster }
import ./routes { Routes }
import ./survey { Survey }

// Most schools weigh fewer candidates than this, and needn't look for a quicker way.
const many_weighed = 16

pub data Candidate {
  person: Person,
  last_year: Int,     // Of the person's last paper anywhere.
  paper: Size,        // Their last paper in this school.
  stops: List<Size>,  // The school's nodes that hold their papers, in the school's order.
  weight: Nat,        // How many routes pass one of those, or more until `is_exact`.
  is_exact: Bool = false,
}

pub type School {
  pub readonly branch: Size?,  // Its position among the branches, unless it's the main chain.
  waiting: Heap<Candidate>,
  // The exact weights so far, by stops, which coauthors share.
  counted: Map<List<Size>, Nat> = Map(),
}

// The schools in the report's order.
pub fn all(survey: Survey, roster: Roster, active_since: i128) -> List<School> {
  var schools: List<School> = [School.of(none, survey, roster, active_since)]
  for at in 0..survey.branches.size { schools.push(School.of(at, survey, roster, active_since)) }
  schools
}

fn School.of(branch: Size?, survey: Survey, roster: Roster, active_since: i128) -> School {
  // The nodes that a branch leaves and joins belong to a school that's shown before it.
  nodes = if branch is some(at) { survey.branches[at].own } else { survey.main.nodes }
  var found = Map<Person, Candidate>()
  for node in nodes {
    for paper in survey.node(node).papers {
      for person in roster.bylines[paper] {
        last_year = survey.field.papers[roster.career(person).last_paper()].year
        if last_year < active_since { continue }
        edit candidate = found.get_or_insert_by(person, () => Candidate {
          person,
          last_year,
          paper,
          stops: [],
          weight: Nat.zero(),
        })

        candidate.paper = max(candidate.paper, paper)
        if candidate.stops.last() != node { candidate.stops.push(node) }
      }
    }
  }

  var candidates = found.values()
  for edit candidate in candidates { candidate.estimate(survey) }
  School { branch, waiting: Heap.of(candidates, is_ahead) }
}

// The candidates who haven't been taken or passed over, in no order.
pub fn School.candidates(self) -> [Candidate] { @waiting.unordered() }

// Takes the heaviest candidate who isn't barred, and drops those who were passed over.
pub fn School.take_heaviest(edit self, routes: Routes, barred: Set<Person>) -> Candidate? {
  claim if result is some(candidate) { not barred.has(candidate.person) }

  loop {
    var candidate = try @waiting.pop(is_ahead)
    if barred.has(candidate.person) { continue }
    if candidate.is_exact { return candidate }
    is_new = not @counted.has(candidate.stops)
    candidate.weight =
      @counted.get_or_insert_by(candidate.stops, () => routes.through_any(candidate.stops))
    candidate.is_exact = true
    @waiting.push(candidate, is_ahead)

    // Looking takes time too, so it's only done when the number weighed has doubled.
    if is_new and @counted.size >= many_weighed and u64(@counted.size).count_ones() == 1 {
      @sharpen_estimates(routes, barred)
    }
  }
}

// A large team's members are each on nearly every route, so their estimates don't tell them apart.
// Where it's quicker, this works out together the weights of all who could still be the heaviest.
// Those become their estimates, so that only the first needs to be weighed.
fn School.sharpen_estimates(edit self, routes: Routes, barred: Set<Person>) {
  sets = rival_stops(@waiting.unordered(), barred)
  if not hubs.is_worthwhile(routes, sets) { return }
  var weights = Map<List<Size>, Nat>()
  for at, weight in hubs.through_each(routes, sets) { weights[sets[at]] = weight }

  var candidates = @waiting.into_list()
  for edit candidate in candidates {
    if weights.get(candidate.stops) is some(weight) { candidate.weight = weight }
  }

  @waiting = Heap.of(candidates, is_ahead)
}

// The different stops of those who are ahead of everyone whose weight is exact, unless barred.
fn rival_stops(candidates: [Candidate], barred: Set<Person>) -> List<List<Size>> {
  var leader: Size? = none
  for at, candidate in candidates {
    if not candidate.is_exact or barred.has(candidate.person) { continue }
    if leader is some(best) and is_ahead(candidates[best], candidate) { continue }
    leader = at
  }

  best = candidates[leader else panic("someone was just weighed")]
  var found = Set<List<Size>>()
  for candidate in candidates {
    if is_ahead(candidate, best) and not barred.has(candidate.person) { found.add(candidate.stops) }
  }

  found.keys()
}

// Sets the weight to a number that the true one can't be above. A school's nodes lie on one route,
// so each way in to a stop can go on to the next stop, and then by each way on from there. Those
// routes were counted at both stops.
fn Candidate.estimate(edit self, survey: Survey) {
  var most = Nat.zero(), least = Nat.zero()
  for at, stop in @stops {
    through = survey.routes.through(stop)
    repeated = if at == 0 { Nat.zero() } else { survey.routes.along(@stops[at - 1], stop) }
    most = most.add(through).checked_sub(repeated) else panic("those routes pass this stop")
    if through.compare(least) > 0 { least = through }
  }

  @weight = if most.compare(survey.route_count) < 0 { most } else { survey.route_count }
  @is_exact = @weight == least
}

fn is_ahead(a: Candidate, b: Candidate) -> Bool {
  order = a.weight.compare(b.weight)
  if order != 0 { return order > 0 }
  if a.last_year != b.last_year { a.last_year > b.last_year } else { a.person < b.person }
}
