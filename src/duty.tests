import ./samples { pairing_of, small_day, usual_rules }

test "a deadhead is time on duty, but isn't flying" {
  day = small_day()
  expect duty_of(pairing_of(day, [1, 3, -4, 5]), day)
    == Duty { minutes_on_duty: 600, minutes_flying: 240, legs_flown: 3 }
  expect duty_of(pairing_of(day, [-1, -3]), day)
    == Duty { minutes_on_duty: 150, minutes_flying: 0, legs_flown: 0 }
}

test "an empty pairing breaks no rule" {
  expect duty_of(Pairing {}, small_day()).breaches(usual_rules()) == []
}

test "a limit may be reached, but not passed" {
  full = Duty { minutes_on_duty: 540, minutes_flying: 360, legs_flown: 4 }
  expect full.breaches(usual_rules()) == []
  expect Duty { ..full, minutes_on_duty: 541 }.breaches(usual_rules()) == [:minutes_on_duty]
  expect Duty { ..full, minutes_flying: 361 }.breaches(usual_rules()) == [:minutes_flying]
  expect Duty { ..full, legs_flown: 5 }.breaches(usual_rules()) == [:legs_flown]
  expect Duty { minutes_on_duty: 900, minutes_flying: 700, legs_flown: 9 }.breaches(
    usual_rules()
  ).size == 3
}

test "the limits are the day's own" {
  rules = Rules {
    ..usual_rules(),
    max_minutes_on_duty: 720,
    max_minutes_flying: 60,
    max_legs_flown: 6,
  }

  full = Duty { minutes_on_duty: 720, minutes_flying: 60, legs_flown: 6 }
  expect full.breaches(rules) == []
  expect Duty { minutes_on_duty: 721, minutes_flying: 61, legs_flown: 7 }.breaches(rules)
    == DutyRule.all
}
