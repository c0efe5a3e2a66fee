import ./day { Rules }
import ./samples { leg, rules_at, small_day, usual_rules }
import ./timetable { flight_day }

expect out_of_reach(flight_day(1)) == [14, 16, 17]

test "a leg is out of reach if a crew can't get to it in time, or can't get back" {
  expect out_of_reach(small_day()) == [2]
  expect out_of_reach(small_day(Rules { ..usual_rules(), min_turn_minutes: 29 })) == []
  expect out_of_reach(small_day(Rules { ..usual_rules(), min_turn_minutes: 31 })) == [1, 2, 3]
  expect out_of_reach(small_day(rules_at(["DEN"]))) == [1, 2, 3, 4, 5, 6]
}

test "a crew has to get back to the base that it left" {
  legs = [leg("ORD", "STL", 600, 700), leg("STL", "ATL", 800, 900)]
  expect out_of_reach(Day.new(legs, usual_rules())) == [1, 2]
}

test "a leg that only a pairing with breaches can hold is in reach" {
  legs = [leg("ORD", "STL", 0, 2300), leg("STL", "ORD", 2400, 4759)]
  expect out_of_reach(Day.new(legs, Rules { ..usual_rules(), max_legs_flown: 1 })) == []
}
