// A flight day: the airports, and the legs that are flown between them.
import idmap { Id, IdMap }

// `east` and `north` place an airport on the map, in miles.
pub table Airport | code: Str | is_base: Bool | east: Int | north: Int {
  ord             | "ORD"     | true          | 167       | 620
  atl             | "ATL"     | true          | 355       | 44
  stl             | "STL"     | false         | 34        | 397
  bna             | "BNA"     | false         | 233       | 215
  dtw             | "DTW"     | false         | 413       | 635
  clt             | "CLT"     | false         | 543       | 152
  pit             | "PIT"     | false         | 582       | 517
}

// The rule for accepting a pairing reads this column too, so it can't check it.
claim every airport: Airport { airport.is_base == (airport.code is "ORD" | "ATL") }

// Minutes after midnight. Every airport uses the same clock.
pub type Minute = Int where 0 <= it < 24 * 60

pub data Leg { from: Airport, to: Airport, departs: Minute, arrives: Minute }
  where from != to and departs < arrives

pub fn Leg.minutes(self) -> Int { @arrives - @departs }

// Screens have room for two digits of a leg's number.
pub const max_legs = 99

// A day never changes once it's made, so a leg keeps its id and its number.
pub type Day { pub readonly legs: IdMap<Leg> }
  claim @legs.size() <= max_legs

// Numbers the legs from 1, in order of departure.
pub fn Day.new(schedule: [Leg]) -> Day {
  proved require schedule.size <= max_legs

  var legs = IdMap<Leg>.new()
  for leg in schedule.sorted_by(each => each.departs) { _ = legs.add(leg) }
  Day { legs }
}

// Finds a leg by the number that planners know it by.
pub fn Day.find(self, number: Int) -> Id<Leg>? {
  if 1 <= number <= @legs.size() { @legs.id_at(number - 1) } else { none }
}

pub fn Day.number_of(self, leg: Id<Leg>) -> Int {
  require @legs.has(leg)

  @legs.position_of(leg) + 1
}
