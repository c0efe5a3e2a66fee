// A flight day: the legs that are flown, and the rules for their crews.
import idmap { Id, IdMap }

// An airport's code. It isn't a Text, so that a day's legs are cheap to copy.
pub data Airport { letters: [u8; 3] } where letters.all(letter => letter is 'A'..='Z')

// Reads three letters, in either case.
pub fn Airport.parse(word: Str) -> Airport? {
  [first, second, third] = word.bytes else return none
  if not word.bytes.all(byte => byte.is_letter()) { return none }
  Airport { letters: [first.upper_ascii(), second.upper_ascii(), third.upper_ascii()] }
}

pub fn Airport.code(self) -> Str { @letters.utf8() else never }

pub type Bases = List<Airport> where 1 <= it.size <= 8
pub type TurnMinutes = Int where 5 <= it <= 240
pub type MinuteLimit = Int where 60 <= it <= 48 * 60
pub type LegLimit = Int where 1 <= it <= 99

// What a day's pairings are accepted and scored by.
pub data Rules {
  bases: Bases,
  min_turn_minutes: TurnMinutes = 30,
  max_minutes_on_duty: MinuteLimit = 9 * 60,
  max_minutes_flying: MinuteLimit = 6 * 60,
  max_legs_flown: LegLimit = 4,
}

pub const minutes_per_day = 24 * 60

// Minutes after the midnight that starts the day, up to the end of the next calendar day. Every
// airport uses the same clock.
pub type Minute = Int where 0 <= it < 2 * minutes_per_day

pub data Leg { from: Airport, to: Airport, departs: Minute, arrives: Minute }
  where from != to and departs < arrives

pub fn Leg.minutes(self) -> Int { @arrives - @departs }

// Screens have room for two digits of a leg's number.
pub const max_legs = 99

// A day never changes once it's made, so a leg keeps its id and its number.
pub type Day { pub readonly legs: IdMap<Leg>, pub readonly rules: Rules }
  claim @legs.size() <= max_legs
  claim every later in 0..@legs.size() {
    every earlier in 0..later { @legs.values[earlier].departs <= @legs.values[later].departs }
  }

// Numbers the legs from 1, in order of departure.
pub fn Day.new(schedule: [Leg], rules: Rules) -> Day {
  proved require schedule.size <= max_legs
  claim result.rules == rules

  // No leg is dropped, added or altered, and legs that leave together keep their order.
  claim keeps_ties(result.legs.values, schedule, (one, other) => one.departs < other.departs)

  var legs = IdMap<Leg>.new()
  in_order = schedule.sorted_by(each => each.departs)
  for at, leg in in_order {
    invariant legs.values == in_order[..at]

    _ = legs.add(leg)
  }

  Day { legs, rules }
}

// Finds a leg by the number that planners know it by.
pub fn Day.find(self, number: Int) -> Id<Leg>? {
  if 1 <= number <= @legs.size() { @legs.id_at(number - 1) } else { none }
}

pub fn Day.number_of(self, leg: Id<Leg>) -> Int {
  require @legs.has(leg)

  @legs.position_of(leg) + 1
}
