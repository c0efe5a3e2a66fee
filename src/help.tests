import ./command
import ./samples { rules_at, usual_rules }

test "every example in the help is a command" {
  for line in commands.lines() { expect command.parse(line.first_bytes(15)) is not none }
}

test "the rules give the day's own bases, turn and limits" {
  expect rules(usual_rules()).contains("(ORD and ATL are bases)")
  text = rules(Rules { ..rules_at(["DEN"]), min_turn_minutes: 45, max_legs_flown: 1 })
  expect text.contains("(DEN is the base)") and text.contains("at least 45 minutes later")
  expect text.contains("9h00 on duty, 6h00 flying, 1 leg flown")
}
