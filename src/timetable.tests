test "every day can be made, and has 21 to 27 legs" {
  for number in 1..=day_count { expect 21 <= flight_day(number).legs.size() <= 27 }
}

test "a number always gives the same day, and the next number another" {
  expect flight_day(7).legs.values == flight_day(7).legs.values
  expect flight_day(7).legs.values != flight_day(8).legs.values
}
