import ./samples { pairing_of, small_day }

test "a deadhead is time on duty, but isn't flying" {
  day = small_day()
  expect duty_of(pairing_of(day, [1, 3, -4, 5]), day)
    == Duty { minutes_on_duty: 600, minutes_flying: 240, legs_flown: 3 }
  expect duty_of(pairing_of(day, [-1, -3]), day)
    == Duty { minutes_on_duty: 150, minutes_flying: 0, legs_flown: 0 }
}

test "an empty pairing breaks no rule" { expect duty_of(Pairing {}, small_day()).breaches() == [] }

test "a limit may be reached, but not passed" {
  full = Duty { minutes_on_duty: 540, minutes_flying: 360, legs_flown: 4 }
  expect full.breaches() == []
  expect Duty { ..full, minutes_on_duty: 541 }.breaches() == [:minutes_on_duty]
  expect Duty { ..full, minutes_flying: 361 }.breaches() == [:minutes_flying]
  expect Duty { ..full, legs_flown: 5 }.breaches() == [:legs_flown]
  expect Duty { minutes_on_duty: 900, minutes_flying: 700, legs_flown: 9 }.breaches().size == 3
}
