// A school is the main chain or a branch. It offers its candidates for reviewer, heaviest first.
// An exact weight can take a pass over the whole field, so each candidate waits with an estimate
// that's never too low, and is only weighed on reaching the front.
import big { Nat }
import ./conflicts { Barred }
import ./hubs
import ./names { Person }
import ./roster { Roster }
import ./routes { Routes }
import ./survey { Survey }

// Most schools weigh fewer candidates than this, and needn't look for a quicker way.
const many_weighed = 16

pub data Candidate {
  person: Person,
  last_year: Int,     // Of the person's last paper anywhere.
  paper: Size,        // Their last paper in this school.
  stops: List<Size>,  // The school's nodes that hold their papers, in the school's order.
}

// The weight is how many routes pass one of the candidate's stops.
pub data Choice { candidate: Candidate, weight: Nat }

// What's known so far of a candidate's weight.
type Estimate =
  | at_most(Nat)  // A bound, which may be loose.
  | by_hubs(Nat)  // Exact, but from a count that's only tested, so it's used only for the order.
  | weighed(Nat)  // Exact, from the proved counts. Only this becomes a Choice's weight.

fn Estimate.count(self) -> read Nat {
  match self {
    :at_most(count) | :by_hubs(count) | :weighed(count) => count
  }
}

data Entry { candidate: Candidate, estimate: Estimate }

fn is_ahead(a: Entry, b: Entry) -> Bool {
  order = a.estimate.count().compare(b.estimate.count())
  if order != 0 { return order > 0 }
  if a.candidate.last_year != b.candidate.last_year {
    return a.candidate.last_year > b.candidate.last_year
  }

  a.candidate.person < b.candidate.person
}

pub type School {
  pub readonly branch: Size?,  // Its position among the branches, unless it's the main chain.
  waiting: Heap<Entry>,
  weights: Map<List<Size>, Nat> = Map(),  // Those so far, by stops, which coauthors share.
  try_hubs_at: Int = many_weighed,        // A number of `weights`.
}

// The schools in the report's order.
pub fn all(survey: Survey, roster: Roster, active_since: i128) -> List<School> {
  var schools: List<School> = [School.of(none, survey, roster, active_since)]
  for at in 0..survey.branches.size { schools.push(School.of(at, survey, roster, active_since)) }
  schools
}

fn School.of(branch: Size?, survey: Survey, roster: Roster, active_since: i128) -> School {
  // The nodes that a branch leaves and joins belong to a school that's shown before it.
  nodes = if branch is some(at) { survey.branches[at].own } else { survey.main.nodes }
  var entries = List<Entry>()
  for candidate in take candidates_at(nodes, survey, roster, active_since) {
    estimate = first_estimate(candidate.stops, survey)
    entries.push(Entry { candidate, estimate })
  }

  School { branch, waiting: Heap.of(entries, is_ahead) }
}

fn candidates_at(
  nodes: [Size],
  survey: Survey,
  roster: Roster,
  active_since: i128,
) -> List<Candidate> {
  var found = Map<Person, Candidate>()
  for node in nodes {
    for paper in survey.node(node).papers {
      for person in roster.bylines[paper] {
        last_year = survey.field.papers[roster.career(person).last_paper()].year
        if last_year < active_since { continue }
        edit candidate =
          found.get_or_insert_by(person, () => Candidate { person, last_year, paper, stops: [] })
        candidate.paper = max(candidate.paper, paper)
        if candidate.stops.last() != node { candidate.stops.push(node) }
      }
    }
  }

  found.values()
}

// A school's nodes lie on one route, so each way in to a stop can go on to the next stop, and then
// by each way on from there. Those routes were counted at both stops.
fn first_estimate(stops: [Size], survey: Survey) -> Estimate {
  var most = Nat.zero(), least = Nat.zero()
  for at, stop in stops {
    through = survey.routes.through(stop)
    repeated = if at == 0 { Nat.zero() } else { survey.routes.along(stops[at - 1], stop) }
    most = most.add(through).checked_sub(repeated) else panic("those routes pass this stop")
    if through.compare(least) > 0 { least = through }
  }

  // If the bound is no more than one stop's own count, that count is the weight.
  bound = if most.compare(survey.route_count) < 0 { most } else { survey.route_count }
  if bound == least { :weighed(least) } else { :at_most(bound) }
}

// The candidates who haven't been taken or passed over, in no order.
pub fn School.candidates(self) -> List<read Candidate> {
  @waiting.unordered().map(entry => entry.candidate)
}

// Takes the heaviest candidate who isn't barred, and drops those who were passed over.
pub fn School.take_heaviest(edit self, routes: Routes, barred: Barred) -> Choice? {
  claim if result is some(choice) { not barred.has(choice.candidate.person) }

  loop {
    Entry { candidate, estimate } = try @waiting.pop(is_ahead)
    if barred.has(candidate.person) { continue }
    if estimate is :weighed(weight) { return Choice { candidate, weight } }
    @weigh_and_put_back(candidate, routes)
    @try_hubs_if_due(routes, barred)
  }
}

fn School.weigh_and_put_back(edit self, take candidate: Candidate, routes: Routes) {
  weight = @weights.get_or_insert_by(candidate.stops, () => routes.through_any(candidate.stops))
  @waiting.push(Entry { candidate, estimate: :weighed(weight) }, is_ahead)
}

// A large team's members are each on nearly every route, so their bounds don't tell them apart.
// Where it's quicker, this counts by the hubs for all who could still be the heaviest, so that only
// the first needs to be weighed.
fn School.try_hubs_if_due(edit self, routes: Routes, barred: Barred) {
  // Asking whether it's quicker takes time too, so that waits until the number weighed has doubled.
  if @weights.size < @try_hubs_at { return }
  @try_hubs_at = 2 * @weights.size

  sets = rival_stops(@waiting.unordered(), barred)
  if not hubs.is_worthwhile(routes, sets) { return }
  var counts = Map<List<Size>, Nat>()
  for at, count in hubs.through_each(routes, sets) { counts[sets[at]] = count }

  var entries = @waiting.into_list()
  for edit entry in entries {
    if entry.estimate is :weighed(_) { continue }
    if counts.get(entry.candidate.stops) is some(count) { entry.estimate = :by_hubs(count) }
  }

  @waiting = Heap.of(entries, is_ahead)
}

// The different stops of those who are ahead of everyone who has been weighed, unless barred.
fn rival_stops(entries: [Entry], barred: Barred) -> List<List<Size>> {
  var leader: Size? = none
  for at, entry in entries {
    if entry.estimate is not :weighed(_) or barred.has(entry.candidate.person) { continue }
    if leader is some(best) and is_ahead(entries[best], entry) { continue }
    leader = at
  }

  best = entries[leader else panic("someone was just weighed")]
  var found = Set<List<Size>>()
  for entry in entries {
    if is_ahead(entry, best) and not barred.has(entry.candidate.person) {
      found.add(entry.candidate.stops)
    }
  }

  found.keys()
}
