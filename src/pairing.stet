// A pairing, and the rules that decide whether it's accepted.
import idmap { Id }
import ./day { Airport, Day, Leg }

// A crew either works a leg, or rides it as passengers.
pub type Role = flying | deadhead
pub data Step { leg: Id<Leg>, role: Role }

// A crew's legs, in the planner's order, which may not be one that can be flown.
pub data Pairing { steps: List<Step> = [] }

// Whether every leg of the pairing is one of the day's.
pub fn Pairing.belongs_to(self, day: Day) -> Bool { @steps.all(step => day.legs.has(step.leg)) }

// A reason why a pairing isn't accepted. A number is the position of the step that can't be reached
// from the one before it.
pub type Fault =
  | starts_away(Airport)
  | wrong_airport(Size)
  | short_turn(Size)
  | ends_away(start: Airport, end: Airport)

// Whether the fault's position, if it has one, is that of a step with another before it.
pub spec fn Fault.fits(self, step_count: Int) -> Bool {
  match self {
    :wrong_airport(at) | :short_turn(at) => 1 <= at < step_count
    :starts_away(_) | :ends_away(_, _) => true
  }
}

// The rule for accepting a pairing, which `faults` is proved against.
pub spec fn is_legal(steps: [Step], day: Day) -> Bool {
  if steps.size == 0 { return true }
  is_chain(steps, day)
    and day.rules.bases.has(day.legs.at(steps[0].leg).from)
    and day.legs.at(steps[steps.size - 1].leg).to == day.legs.at(steps[0].leg).from
}

pub spec fn is_chain(steps: [Step], day: Day) -> Bool {
  (every step in steps { day.legs.has(step.leg) }) and every i in 1..steps.size {
    connects(day.legs.at(steps[i - 1].leg), day.legs.at(steps[i].leg), day)
  }
}

pub spec fn connects(previous: Leg, next: Leg, day: Day) -> Bool {
  next.from == previous.to and next.departs >= previous.arrives + day.rules.min_turn_minutes
}

// Lists everything that keeps the pairing from being accepted. An empty pairing has no faults.
pub fn Pairing.faults(self, day: Day) -> List<Fault> {
  require @belongs_to(day)
  claim result.is_empty() == is_legal(@steps, day)
  claim every fault in result { fault.fits(@steps.size) }

  var faults = List<Fault>()
  if @steps.is_empty() { return faults }

  start = day.legs.at(@steps[0].leg).from
  is_base = day.rules.bases.has(start)
  if not is_base { faults.push(:starts_away(start)) }

  for at in 1..@steps.size {
    invariant faults.is_empty() == (is_base and is_chain(@steps[..at], day))

    previous = day.legs.at(@steps[at - 1].leg)
    next = day.legs.at(@steps[at].leg)
    if next.from != previous.to { faults.push(:wrong_airport(at)) }
    if next.departs - previous.arrives < day.rules.min_turn_minutes { faults.push(:short_turn(at)) }
  }

  end = day.legs.at(@steps[@steps.size - 1].leg).to
  if is_base and end != start { faults.push(:ends_away(start, end)) }
  faults
}

// No crew is ever due on two aircraft at once, however far apart the legs are in its pairing.
pub proof fn legal_legs_never_overlap(steps: [Step], day: Day, earlier: Int, later: Int) {
  require is_legal(steps, day), 0 <= earlier < later < steps.size
  claim day.legs.at(steps[earlier].leg).arrives < day.legs.at(steps[later].leg).departs

  if earlier < later - 1 { legal_legs_never_overlap(steps, day, earlier, later - 1) }
}
