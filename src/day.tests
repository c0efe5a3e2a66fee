import ./samples { leg, small_day }

test "legs are numbered in order of departure" {
  early = leg(:stl, :ord, 600, 700)
  late = leg(:ord, :stl, 900, 1000)
  expect Day.new([late, early]).legs.values == [early, late]
}

test "a number finds its leg, and no other number finds one" (number: Int) {
  day = small_day()
  expect day.find(number).map(id => day.number_of(id))
    == if 1 <= number <= 6 { number } else { none }
}
