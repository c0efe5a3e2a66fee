test "every day can be made, and has 21 to 27 legs" {
  for number in 1..=day_count { expect 21 <= flight_day(number).legs.size() <= 27 }
}

test "a number always gives the same day, and the next number another" {
  expect flight_day(7).legs.values == flight_day(7).legs.values
  expect flight_day(7).legs.values != flight_day(8).legs.values
}

fn position_of(airport: Airport) -> Int {
  City.all.find_where(city => city.airport() == airport) else panic("no such city")
}

test "the days stay as they are from one version to the next" {
  var digest: u64 = 0
  for number in 1..=day_count {
    for leg in flight_day(number).legs.values {
      for part in [position_of(leg.from), position_of(leg.to), leg.departs, leg.arrives] {
        digest = digest *% 1_000_003 +% u64(part)
      }
    }
  }

  expect digest == 3_528_653_159_321_348_875
}
