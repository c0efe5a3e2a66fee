// Makes up flight days. Most legs come from round trips that a crew could fly, so a good plan
// exists. A few stray legs fit no trip, so a planner has to weigh deadheads against leaving them.
import random { Rng }
import ./day { Airport, Day, Leg, Minute, Rules }

// `east` and `north` place a city's airport on the map, in miles.
table City | letters: [u8; 3] | is_base: Bool | east: Int | north: Int {
  ord      | ['O', 'R', 'D']  | true          | 167       | 620
  atl      | ['A', 'T', 'L']  | true          | 355       | 44
  stl      | ['S', 'T', 'L']  | false         | 34        | 397
  bna      | ['B', 'N', 'A']  | false         | 233       | 215
  dtw      | ['D', 'T', 'W']  | false         | 413       | 635
  clt      | ['C', 'L', 'T']  | false         | 543       | 152
  pit      | ['P', 'I', 'T']  | false         | 582       | 517
}

fn City.airport(self) -> Airport { Airport { letters: @letters } }

pub const day_count = 9999
pub type DayNumber = Int where 1 <= it <= day_count

const trips_per_base = 3
const stray_legs = 3
const longest_flight = 120  // in minutes

// The same number always gives the same day.
pub fn flight_day(number: DayNumber) -> Day {
  // The claims about accepting and scoring read these rules too, so they can't check them.
  claim result.rules == Rules {
    bases: [Airport { letters: ['O', 'R', 'D'] }, Airport { letters: ['A', 'T', 'L'] }],
    min_turn_minutes: 30,
    max_minutes_on_duty: 540,
    max_minutes_flying: 360,
    max_legs_flown: 4,
  }

  var rng = random.new(number), legs = List<Leg>()
  bases = City.all.filter(city => city.is_base)
  for base in bases {
    for _ in 0..trips_per_base { legs.append(round_trip(edit rng, base)) }
  }

  // These leave in the busy hours, when there are other legs to get a crew there and back.
  for _ in 0..stray_legs {
    from = city_except(edit rng, [])
    to = city_except(edit rng, [from])
    legs.push(flight(from, to, minutes_between(edit rng, 9 * 60, 12 * 60)))
  }

  Day.new(legs, Rules { bases: bases.map(base => base.airport()) })
}

fn round_trip(edit rng: Rng, base: City) -> List<Leg> {
  claim result.size <= 4

  var legs = List<Leg>(), from = base, departs = minutes_between(edit rng, 5 * 60, 11 * 60)
  leg_count = rng.between(3, 4)
  for number in 1..=leg_count {
    // A trip starts by 11:00, and a turn takes an hour at most, so four legs end before midnight.
    invariant departs <= 11 * 60 + (number - 1) * (longest_flight + 60)

    to = if number == leg_count { base } else { city_except(edit rng, [from, base]) }
    leg = flight(from, to, departs)
    legs.push(leg)
    from = to
    departs = leg.arrives + minutes_between(edit rng, 30, 60)
  }

  legs
}

fn flight(from: City, to: City, departs: Minute) -> Leg {
  require from != to, departs + longest_flight < 24 * 60

  // Taxiing and climbing take 40 minutes, and an aircraft cruises 40 miles in every five.
  arrives = departs + 40 + miles_between(from, to) / 40 * 5
  Leg { from: from.airport(), to: to.airport(), departs, arrives }
}

fn miles_between(from: City, to: City) -> Int {
  claim 0 <= result < 680

  (east, north) = (from.east - to.east, from.north - to.north)
  (east * east + north * north).isqrt()
}

fn city_except(edit rng: Rng, excluded: [City]) -> City {
  require excluded.size <= 2
  claim not excluded.has(result)

  others = City.all.filter(city => not excluded.has(city))
  rng.choice(others) else never
}

// Picks a multiple of five minutes.
fn minutes_between(edit rng: Rng, low: Minute, high: Minute) -> Minute {
  require low <= high
  claim result <= high

  rng.between(low / 5, high / 5) * 5
}
