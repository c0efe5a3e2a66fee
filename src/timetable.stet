// Makes up flight days. Most legs come from round trips that a crew could fly, so a good plan
// exists. A few stray legs fit no trip, so a planner has to weigh deadheads against leaving them.
import random { Rng }
import ./day { Airport, Day, Leg, Minute }

pub const day_count = 9999
pub type DayNumber = Int where 1 <= it <= day_count

const trips_per_base = 3
const stray_legs = 3
const longest_flight = 120  // in minutes

// The same number always gives the same day.
pub fn flight_day(number: DayNumber) -> Day {
  var rng = random.new(number), legs = List<Leg>()
  for base in Airport.all.filter(airport => airport.is_base) {
    for _ in 0..trips_per_base { legs.append(round_trip(edit rng, base)) }
  }

  // These leave in the busy hours, when there are other legs to get a crew there and back.
  for _ in 0..stray_legs {
    from = airport_except(edit rng, [])
    to = airport_except(edit rng, [from])
    legs.push(flight(from, to, minutes_between(edit rng, 9 * 60, 12 * 60)))
  }

  Day.new(legs)
}

fn round_trip(edit rng: Rng, base: Airport) -> List<Leg> {
  claim result.size <= 4

  var legs = List<Leg>(), from = base, departs = minutes_between(edit rng, 5 * 60, 11 * 60)
  leg_count = rng.between(3, 4)
  for number in 1..=leg_count {
    // A trip starts by 11:00, and a turn takes an hour at most, so four legs end before midnight.
    invariant departs <= 11 * 60 + (number - 1) * (longest_flight + 60)

    to = if number == leg_count { base } else { airport_except(edit rng, [from, base]) }
    leg = flight(from, to, departs)
    legs.push(leg)
    from = to
    departs = leg.arrives + minutes_between(edit rng, 30, 60)
  }

  legs
}

fn flight(from: Airport, to: Airport, departs: Minute) -> Leg {
  require from != to, departs + longest_flight < 24 * 60

  // Taxiing and climbing take 40 minutes, and an aircraft cruises 40 miles in every five.
  Leg { from, to, departs, arrives: departs + 40 + miles_between(from, to) / 40 * 5 }
}

fn miles_between(from: Airport, to: Airport) -> Int {
  claim 0 <= result < 680

  (east, north) = (from.east - to.east, from.north - to.north)
  (east * east + north * north).isqrt()
}

fn airport_except(edit rng: Rng, excluded: [Airport]) -> Airport {
  require excluded.size <= 2
  claim not excluded.has(result)

  others = Airport.all.filter(airport => not excluded.has(airport))
  rng.choice(others) else never
}

// Picks a multiple of five minutes.
fn minutes_between(edit rng: Rng, low: Minute, high: Minute) -> Minute {
  require low <= high
  claim result <= high

  rng.between(low / 5, high / 5) * 5
}
