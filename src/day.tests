import ./samples { leg, small_day, usual_rules }

test "legs are numbered in order of departure" {
  early = leg("STL", "ORD", 600, 700)
  late = leg("ORD", "STL", 900, 1000)
  expect Day.new([late, early], usual_rules()).legs.values == [early, late]
}

test "a number finds its leg, and no other number finds one" (number: Int) {
  day = small_day()
  expect day.find(number).map(id => day.number_of(id))
    == if 1 <= number <= 6 { number } else { none }
}

test "an airport is three letters, and is shown in capitals" {
  expect Airport.parse("aZz")?.code() == "AZZ"
  expect Airport.parse(each("", "DE", "KDEN", "DE1", "DE[", "DE@", "DÉ", "DÉN")) is none
}
