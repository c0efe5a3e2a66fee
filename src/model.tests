// Compares edits, acceptance, scoring and reach with a plain model, which calls none of the game's
// rules. The model's pairings also try the scoreboard's layout.
import random { Rng }
import ./day { Day, Leg, Rules }
import ./plan { Change }
import ./reach
import ./samples { adding, airport, pairing_of, plan_of, small_day, usual_rules }
import ./score
import ./scoreboard
import ./timetable { DayNumber, flight_day }

// A pairing is a list of leg numbers, and a negative one is a deadhead.
fn leg_of(legs: [Leg], number: Int) -> Leg { legs[number.abs() - 1] }

fn is_accepted(legs: [Leg], pairing: [Int], rules: Rules) -> Bool {
  home = leg_of(legs, pairing[0]).from
  var place = home, ready = 0
  for number in pairing {
    leg = leg_of(legs, number)
    if leg.from != place or leg.departs < ready { return false }
    place = leg.to
    ready = leg.arrives + rules.min_turn_minutes
  }

  place == home and rules.bases.has(home)
}

fn penalty(legs: [Leg], pairings: [List<Int>], rules: Rules) -> Int {
  var covered = Set<Int>(), points = 0
  for pairing in pairings {
    var minutes_flying = 0, legs_flown = 0
    for number in pairing {
      if number < 0 or not covered.add(number) { points += 30 }
      if number > 0 {
        minutes_flying += leg_of(legs, number).arrives - leg_of(legs, number).departs
        legs_flown += 1
      }
    }

    duty = leg_of(legs, pairing[pairing.size - 1]).arrives - leg_of(legs, pairing[0]).departs
    points += 70 * Int(duty > rules.max_minutes_on_duty)
    points += 70 * Int(minutes_flying > rules.max_minutes_flying)
    points += 70 * Int(legs_flown > rules.max_legs_flown)
  }

  points + 100 * (legs.size - covered.size)
}

// Follows legs from airport to airport, with no regard for the turn time or the bases.
fn wander(edit rng: Rng, legs: [Leg]) -> List<Int> {
  var pairing = List<Int>(), choices = List.filled_by(legs.size, at => at + 1)
  while rng.choice(choices) is some(number) {
    pairing.push(if rng.below(6) == 0 { -number } else { number })
    if rng.below(10) == 0 { break }
    last = leg_of(legs, number)
    choices = List
      .filled_by(legs.size, at => at + 1)
      .filter(
        next => leg_of(legs, next).from == last.to and leg_of(legs, next).departs >= last.arrives
      )
  }

  pairing
}

fn expect_same_scores(day: Day, rules: Rules, seed: u32) {
  legs = day.legs.values
  var rng = random.new(seed), accepted = List<List<Int>>()
  for _ in 0..60 {
    pairing = wander(edit rng, legs)
    expect (plan_of(day, [pairing]).first_draft() is none) == is_accepted(legs, pairing, rules)
    if is_accepted(legs, pairing, rules) and accepted.size < 26 {
      accepted.push(pairing)
      expect score.score(plan_of(day, accepted)).points() == penalty(legs, accepted, rules)
    }
  }
}

test "acceptance and scores agree with the model" (day_number: DayNumber, seed: u32) {
  rules = Rules {
    bases: [airport("ORD"), airport("ATL")],
    min_turn_minutes: 30,
    max_minutes_on_duty: 540,
    max_minutes_flying: 360,
    max_legs_flown: 4,
  }

  expect_same_scores(flight_day(day_number), rules, seed)
}

// Makes up to 16 legs between four airports, and rules for them. Times are whole hours, so that
// legs often tie, and often just meet a turn or a limit.
fn any_day(seed: u32) -> Day {
  var rng = random.new(seed)
  var airports = ["AAA", "BBB", "CCC", "DDD"][..].map(code => airport(code))
  var legs = List<Leg>()
  for _ in 0..rng.between(1, 16) {
    rng.shuffle(edit airports)
    departs = 12 * 60 + 60 * rng.below(24)
    arrives = departs + 60 * rng.between(1, 3)
    legs.push(Leg { from: airports[0], to: airports[1], departs, arrives })
  }

  rng.shuffle(edit airports)
  Day.new(legs, Rules {
    bases: copy airports[..rng.between(1, 3)],
    min_turn_minutes: 60 * rng.between(1, 3) + rng.between(-1, 1),
    max_minutes_on_duty: 60 * rng.between(1, 24),
    max_minutes_flying: 60 * rng.between(1, 8),
    max_legs_flown: rng.between(1, 4),
  })
}

test "acceptance and scores agree with the model under other rules" (seed: u32) {
  day = any_day(seed)
  expect_same_scores(day, day.rules, seed)
}

// Tries every way of going on from `pairing`, and notes the legs of those that are accepted.
fn try_all(legs: [Leg], rules: Rules, pairing: [Int], edit held: Set<Int>) {
  if is_accepted(legs, pairing, rules) { held.extend(pairing) }
  last = leg_of(legs, pairing[pairing.size - 1])
  for at, next in legs {
    if next.from == last.to and next.departs >= last.arrives {
      try_all(legs, rules, pairing + [at + 1], edit held)
    }
  }
}

test "the legs out of reach are those that trying every pairing leaves" (
  day_number: DayNumber,
  seed: u32,
) {
  for day in [flight_day(day_number), any_day(seed)] {
    numbers = List.filled_by(day.legs.size(), at => at + 1)
    var held = Set<Int>()
    for number in numbers { try_all(day.legs.values, day.rules, [number], edit held) }
    expect reach.out_of_reach(day) == numbers.filter(number => not held.has(number))
  }
}

// Whether `pairing` can be finished, and the legs that are left all flown, at no cost.
fn can_cover(legs: [Leg], rules: Rules, pairing: [Int], left: [Int]) -> Bool {
  if is_accepted(legs, pairing, rules)
      and penalty(legs, [copy pairing], rules) == 100 * (legs.size - pairing.size) {
    // The earliest leg that's left has to start a pairing.
    if left.is_empty() or can_cover(legs, rules, [left[0]], left[1..]) { return true }
  }

  last = leg_of(legs, pairing[pairing.size - 1])
  left.any(
    next => leg_of(legs, next).from == last.to
      and leg_of(legs, next).departs >= last.arrives
      and can_cover(legs, rules, pairing + [next], left.filter(each => each != next))
  )
}

fn has_perfect_plan(day: Day) -> Bool {
  // Pairings are round trips, so as many legs have to land at each airport as leave it.
  legs = day.legs.values
  legs.all(leg => legs.count(each => each.to == leg.to) == legs.count(each => each.from == leg.to))
    and can_cover(legs, day.rules, [1], List.filled_by(legs.size - 1, at => at + 2))
}

test "no made-up day has a perfect plan" {
  for number in 1..=timetable.day_count { expect not has_perfect_plan(flight_day(number)) }

  // The search does find one where there is one.
  day = flight_day(1)
  trips = [1, 3, 9, 4, 10, 18][..].map(number => leg_of(day.legs.values, number))
  expect has_perfect_plan(Day.new(trips, day.rules))
}

// Returns up to 26 accepted pairings, of so few kinds that many crews share a leg.
fn crowded_pairings(edit rng: Rng, legs: [Leg]) -> List<List<Int>> {
  kinds = List
    .filled_by(30, _ => wander(edit rng, legs))
    .filter(each => is_accepted(legs, each, usual_rules()))
  List.filled_by(rng.below(27), _ => copy rng.choice(kinds.first_items(2))).filter_map(each => each)
}

// Returns what a board has in these columns, without its blank lines or its verdict.
fn column(board: Str, from: Size, to: Size) -> List<Text> {
  lines = board.lines()
  lines[..lines.size - 1]
    .map(line => copy line.pad_end(to)[from..to].trim_end())
    .filter(line => not line.is_empty())
}

test "each plan keeps to its own half of an 80-column screen" (day_number: DayNumber, seed: u32) {
  day = flight_day(day_number)
  var rng = random.new(seed)
  one = plan_of(day, crowded_pairings(edit rng, day.legs.values))
  other = plan_of(day, crowded_pairings(edit rng, day.legs.values))
  board = scoreboard.render("a".repeat(16), one, "b".repeat(16), other)
  swapped = scoreboard.render("b".repeat(16), other, "a".repeat(16), one)
  expect board.lines().all(line => line.size <= 80)
  expect column(board, 39, 40).is_empty()
  expect column(board, 0, 40) == column(swapped, 40, 80)
}

// The small day has legs 1 to 6, so these often meet, and are sometimes wrong.
type Number = Int where -7 <= it <= 7
type Numbers = List<Number> where 1 <= it.size <= 3
type Edit = add(Numbers) | remove(Numbers) | move(Number, position: Number) | clear

// Returns none if the edit has to be refused.
fn edited(pairing: [Int], step: Edit) -> List<Int>? {
  var legs = copy pairing
  match step {
    :add(numbers) => for number in numbers {
      if not 1 <= number.abs() <= 6 { return none }
      legs = legs.map(each => if each == -number { number } else { each })
      legs.push_unique(number)
    }
    :remove(numbers) => for number in numbers {
      if not (pairing.has(number) or pairing.has(-number)) { return none }
      legs.retain(each => each.abs() != number.abs())
    }
    :move(number, position) => {
      moved = try pairing.first_where(each => each.abs() == number.abs())
      if not 1 <= position <= legs.size { return none }
      others = legs.filter(each => each != moved)
      legs = others[..position - 1] + [moved] + others[position - 1..]
    }
    :clear => legs = []
  }

  legs
}

fn change_of(step: Edit) -> Change {
  match step {
    :add(numbers) => adding(numbers.map(number => Int(number)))
    :remove(numbers) => :remove(numbers.map(number => number.abs()))
    :move(number, position) => :move(number.abs(), position)
    :clear => :clear
  }
}

test "edits agree with the model" (steps: List<Edit>) {
  day = small_day()
  var model: List<Int> = [5, -1, 3, 4], plan = plan_of(day, [model])
  for step in steps {
    if edited(model, step) is some(next) {
      plan.apply(0, change_of(step))
      model = next
    } else {
      expect plan.apply(0, change_of(step)) fails _
    }

    expect plan.pairings[0] == pairing_of(day, model)
  }
}
