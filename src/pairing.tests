import ./day { Rules }
import ./samples { airport, pairing_of, rules_at, small_day, usual_rules }

fn faults_of(numbers: [Int], rules: Rules = usual_rules()) -> List<Fault> {
  day = small_day(rules)
  pairing_of(day, numbers).faults(day)
}

test "a chain from a base and back is accepted" {
  expect faults_of([1, 3]) == []
  expect faults_of([1, 3, -4, 5]) == []
}

test "a turn that's one minute short is a fault, even for a deadhead" {
  expect faults_of([1, 2]) == [:short_turn(1)]
  expect faults_of([1, -2]) == [:short_turn(1)]
}

test "a leg can't leave from another airport, or before the last one lands" {
  expect faults_of([1, 5]) == [:wrong_airport(1)]
  expect faults_of([5, 4]) == [:short_turn(1)]
}

test "a pairing has to start at a base, and end at the same one" {
  expect faults_of([3]) == [:starts_away(airport("STL"))]
  expect faults_of([1]) == [:ends_away(airport("ORD"), airport("STL"))]
  expect faults_of([4]) == [:ends_away(airport("ORD"), airport("ATL"))]
}

test "every fault is listed" {
  expect faults_of([4, 1])
    == [:wrong_airport(1), :short_turn(1), :ends_away(airport("ORD"), airport("STL"))]
}

test "the bases and the turn are the day's own" {
  expect faults_of([1, 3], rules_at(["STL"])) == [:starts_away(airport("ORD"))]
  expect faults_of([1, 2], Rules { ..usual_rules(), min_turn_minutes: 29 }) == []
  expect faults_of([1, 3], Rules { ..usual_rules(), min_turn_minutes: 31 }) == [:short_turn(1)]
}
