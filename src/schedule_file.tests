import ./samples { leg, rules_at }

// The number of the line that's refused, and why.
fn refusal(text: Str) -> (Int?, Problem)? {
  _ = parse(text) catch mistake { return (mistake.line_number, mistake.problem) }
  none
}

// A file with this as its third line.
fn day_with(line: Str) -> Text { "bases DEN\nday\n{line}\nDEN 6:00 BOI 8:00\n" }

test "words can be in either case and set apart in any way, and some lines are skipped" {
  days = parse("\u{feff}# day\r\n,\t BASES,den\r\n,,,\r\nDay,,\r\n#\r\nphx,\t22:40  Day 0:20+1,")
  expect days.size == 1 and days[0].rules == rules_at(["DEN"])
  expect days[0].legs.values == [leg("PHX", "DAY", 2240, 2420)]
}

test "legs that tie keep the file's order, and identical legs are separate flights" {
  days = parse(day_with("SLC 6:00 DEN 9:00\nDEN 6:00 BOI 8:00\nDAY 5:59 DEN 9:00"))
  twin = leg("DEN", "BOI", 600, 800)
  expect days[0].legs.values
    == [leg("DAY", "DEN", 559, 900), leg("SLC", "DEN", 600, 900), twin, twin]
}

test "a setting anywhere in a day overrides the common one, for that day only" {
  flight = "DEN 6:00 BOI 8:00"
  days = parse("bases SLC DEN\nturn 40\nday\nlegs 6\n{flight}\nturn 20\nbases BOI\nday\n{flight}")
  expect days[0].rules == Rules { ..rules_at(["BOI"]), min_turn_minutes: 20, max_legs_flown: 6 }
  expect days[1].rules == Rules {
    bases: rules_at(["SLC", "DEN"]).bases,
    min_turn_minutes: 40,
    max_minutes_on_duty: 540,
    max_minutes_flying: 360,
    max_legs_flown: 4,
  }
}

test "both ends of each range are allowed" {
  line = each(
    "turn 5",
    "turn 240",
    "duty 1:00",
    "duty 48:00",
    "flying 01:00",
    "flying 48:00",
    "legs 1",
    "legs 99",
    "bases AAA BBB CCC DDD EEE FFF GGG HHH",
    "AAA 0:00 ZZZ 23:59+1",
    "AAA 23:59 ZZZ 0:00+1",
  )
  expect refusal(day_with(line)) is none
}

test "a setting that's out of range, or has the wrong values, is refused" {
  line = each(
    "turn 4",
    "turn 241",
    "turn",
    "turn 40 40",
    "turn +40",
    "turn 0:40",
    "turn 18446744073709551656",
    "duty 0:59",
    "duty 48:01",
    "duty 12",
    "duty 1:60",
    "duty 1:00+1",
    "flying 0:59",
    "flying 48:01",
    "legs 0",
    "legs 100",
    "bases",
    "bases DEN den",
    "bases KDEN",
    "bases AAA BBB CCC DDD EEE FFF GGG HHH III",
  )
  expect refusal(day_with(line)) is some((some(3), :bad_setting(_)))
}

test "a setting can't be given twice in one place, even with the same value" {
  line = each("bases DEN", "turn 30", "duty 9:00", "flying 6:00", "legs 4")
  expect refusal("{line}\n{line}\n") is some((some(2), :repeated_setting(_)))
  expect refusal("{day_with(line)}{line}\n") is some((some(5), :repeated_setting(_)))
}

test "a time that isn't on the clock is refused" {
  time = each(
    "24:00",
    "24:00+1",
    "6:60",
    "6:5",
    "6:005",
    "006:00",
    "0600",
    ":30",
    "6:00:00",
    "+6:00",
    "6:+1",
    "6:00+0",
    "6:00+2",
    "6:00+1+1",
    "6:00-1",
    "+1",
  )
  expect refusal(day_with("DEN {time} BOI 23:00+1")) == (3, :not_a_time(time))
  expect refusal(day_with("DEN 0:00 BOI {time}")) == (3, :not_a_time(time))
}

test refusal {
  day_with("DEN 6:00 den 7:00")        => (3, :same_airports)
  day_with("DEN 6:00 BOI 6:00")        => (3, :lands_too_soon)
  day_with("DEN 6:00+1 BOI 7:00")      => (3, :lands_too_soon)
  day_with("DEN 6:00 B0I 7:00")        => (3, :not_an_airport("B0I"))
  day_with("DEN 6:00 BOI 7:00 # late") => (3, :unknown_line)
  day_with(" # indented")              => (3, :unknown_line)
  day_with("day 2")                    => (3, :unknown_line)
  day_with("day")                      => (2, :no_legs)
  "{day_with("")}day\nturn 20"         => (5, :no_legs)
  "day\nDEN 6:00 BOI 8:00"             => (1, :no_bases)
  "bases DEN\nDEN 6:00 BOI 8:00\nday"  => (2, :leg_before_day)
  "bases DEN\n"                        => (none, :no_days)
  ""                                   => (none, :no_days)
}

test "a day has 99 legs at most, and a file has 366 days at most" {
  flight = "DEN 6:00 BOI 8:00\n"
  expect parse("bases DEN\nday\n{flight.repeat(99)}")[0].legs.size() == 99
  expect refusal("bases DEN\nday\n{flight.repeat(100)}") == (102, :too_many_legs)
  expect parse("bases DEN\n{"day\n{flight}".repeat(366)}").size == 366
  expect refusal("bases DEN\n{"day\n{flight}".repeat(367)}") == (734, :too_many_days)
}
