import random { Rng }
import ./samples { leg, rules_at }

// The number of the line that's refused, and why.
fn refusal(text: Str) -> (Int?, Problem)? {
  _ = parse(text) catch mistake { return (mistake.line_number, mistake.problem) }
  none
}

// A file with this as its third line.
fn day_with(line: Str) -> Text { "bases DEN\nday\n{line}\nDEN 6:00 BOI 8:00\n" }

test "words can be in either case and set apart in any way, and some lines are skipped" {
  days = parse("\u{feff}# day\r\n,\t BASES,den\r\n,,,\r\nDay,,\r\n#\r\nphx,\t22:40  Day 0:20+1,")
  expect days.size == 1 and days[0].rules == rules_at(["DEN"])
  expect days[0].legs.values == [leg("PHX", "DAY", 2240, 2420)]
}

test "legs that tie keep the file's order, and identical legs are separate flights" {
  days = parse(day_with("SLC 6:00 DEN 9:00\nDEN 6:00 BOI 8:00\nDAY 5:59 DEN 9:00"))
  twin = leg("DEN", "BOI", 600, 800)
  expect days[0].legs.values
    == [leg("DAY", "DEN", 559, 900), leg("SLC", "DEN", 600, 900), twin, twin]
}

test "a setting anywhere in a day overrides the common one, for that day only" {
  flight = "DEN 6:00 BOI 8:00"
  days = parse("bases SLC DEN\nturn 40\nday\nlegs 6\n{flight}\nturn 20\nbases BOI\nday\n{flight}")
  expect days[0].rules == Rules { ..rules_at(["BOI"]), min_turn_minutes: 20, max_legs_flown: 6 }
  expect days[1].rules == Rules {
    bases: rules_at(["SLC", "DEN"]).bases,
    min_turn_minutes: 40,
    max_minutes_on_duty: 540,
    max_minutes_flying: 360,
    max_legs_flown: 4,
  }
}

test "both ends of each range are allowed" {
  line = each(
    "turn 5",
    "turn 240",
    "duty 1:00",
    "duty 48:00",
    "flying 01:00",
    "flying 48:00",
    "legs 1",
    "legs 99",
    "bases AAA BBB CCC DDD EEE FFF GGG HHH",
    "AAA 0:00 ZZZ 23:59+1",
    "AAA 23:59 ZZZ 0:00+1",
  )
  expect refusal(day_with(line)) is none
}

test "a setting that's out of range, or has the wrong values, is refused" {
  line = each(
    "turn 4",
    "turn 241",
    "turn",
    "turn 40 40",
    "turn +40",
    "turn 0:40",
    "turn 18446744073709551656",
    "duty 0:59",
    "duty 48:01",
    "duty 12",
    "duty 1:60",
    "duty 1:00+1",
    "flying 0:59",
    "flying 48:01",
    "legs 0",
    "legs 100",
    "bases",
    "bases DEN den",
    "bases KDEN",
    "bases AAA BBB CCC DDD EEE FFF GGG HHH III",
  )
  expect refusal(day_with(line)) is some((some(3), :bad_setting(_)))
}

test "a setting can't be given twice in one place, even with the same value" {
  line = each("bases DEN", "turn 30", "duty 9:00", "flying 6:00", "legs 4")
  expect refusal("{line}\n{line}\n") is some((some(2), :repeated_setting(_)))
  expect refusal("{day_with(line)}{line}\n") is some((some(5), :repeated_setting(_)))
}

test "a time that isn't on the clock is refused" {
  time = each(
    "24:00",
    "24:00+1",
    "6:60",
    "6:5",
    "6:005",
    "006:00",
    "0600",
    ":30",
    "6:00:00",
    "+6:00",
    "6:+1",
    "6:00+0",
    "6:00+2",
    "6:00+1+1",
    "6:00-1",
    "+1",
  )
  expect refusal(day_with("DEN {time} BOI 23:00+1")) == (3, :not_a_time(time))
  expect refusal(day_with("DEN 0:00 BOI {time}")) == (3, :not_a_time(time))
}

test refusal {
  day_with("DEN 6:00 den 7:00")        => (3, :same_airports)
  day_with("DEN 6:00 BOI 6:00")        => (3, :lands_too_soon)
  day_with("DEN 6:00+1 BOI 7:00")      => (3, :lands_too_soon)
  day_with("DEN 6:00 B0I 7:00")        => (3, :not_an_airport("B0I"))
  day_with("DEN 6:00 BOI 7:00 # late") => (3, :unknown_line)
  day_with(" # indented")              => (3, :unknown_line)
  day_with("day 2")                    => (3, :unknown_line)
  day_with("day")                      => (2, :no_legs)
  "{day_with("")}day\nturn 20"         => (5, :no_legs)
  "day\nDEN 6:00 BOI 8:00"             => (1, :no_bases)
  "bases DEN\nDEN 6:00 BOI 8:00\nday"  => (2, :leg_before_day)
  "bases DEN\n"                        => (none, :no_days)
  ""                                   => (none, :no_days)
}

test "a day has 99 legs at most, and a file has 366 days at most" {
  flight = "DEN 6:00 BOI 8:00\n"
  expect parse("bases DEN\nday\n{flight.repeat(99)}")[0].legs.size() == 99
  expect refusal("bases DEN\nday\n{flight.repeat(100)}") == (102, :too_many_legs)
  expect parse("bases DEN\n{"day\n{flight}".repeat(366)}").size == 366
  expect refusal("bases DEN\n{"day\n{flight}".repeat(367)}") == (734, :too_many_days)
}

// Writes a line's words in a random style, sometimes followed by a line to skip.
fn styled(edit rng: Rng, line: Str) -> Text {
  var text = ""
  for word in line.words() {
    text.add(if rng.below(2) == 0 { word.lower_ascii() } else { word.upper_ascii() })
    text.add([" ", ",", "\t", " ,\t,"][rng.below(4)])
  }

  text + ["\n", "\r\n", "\n,,\n", "\n#day\r\n"][rng.below(4)]
}

fn written(minutes: Int) -> Text { "{minutes / 60}:{(minutes % 60).zero_pad(2)}" }
fn written_time(minute: Int) -> Text { written(minute % 1440) + "+1".repeat(minute / 1440) }

fn leg_line(leg: Leg) -> Text {
  "{leg.from.code()} {written_time(leg.departs)} {leg.to.code()} {written_time(leg.arrives)}"
}

// A line for each of the five settings, with the bases first.
fn setting_lines(rules: Rules) -> List<Text> {
  [
    "bases {rules.bases.map(base => base.code()).join(" ")}",
    "turn {rules.min_turn_minutes}",
    "duty {written(rules.max_minutes_on_duty)}",
    "flying {written(rules.max_minutes_flying)}",
    "legs {rules.max_legs_flown}",
  ]
}

fn any_airports(edit rng: Rng) -> List<Airport> {
  var airports = rules_at(["DAY", "DEN", "SLC", "PHX", "BOI", "ORD", "AAA", "ZZZ"]).bases
  rng.shuffle(edit airports)
  airports
}

fn any_rules(edit rng: Rng) -> Rules {
  Rules {
    bases: copy any_airports(edit rng)[..rng.between(1, 8)],
    min_turn_minutes: rng.between(5, 240),
    max_minutes_on_duty: rng.between(60, 2880),
    max_minutes_flying: rng.between(60, 2880),
    max_legs_flown: rng.between(1, 99),
  }
}

// There are only 12 times to leave at, so legs often tie.
fn any_leg(edit rng: Rng) -> Leg {
  airports = any_airports(edit rng)
  departs = 257 * rng.below(12)
  Leg { from: airports[0], to: airports[1], departs, arrives: rng.between(departs + 1, 2879) }
}

test "a schedule is read as it was written, with nothing dropped, added or altered" (seed: u32) {
  var rng = random.new(seed), text = ""
  var common: List<Text> = ["", "turn 30", "duty 9:00", "flying 6:00", "legs 4"]
  for at, line in setting_lines(any_rules(edit rng)) {
    if at > 0 and rng.below(2) == 0 { continue }
    common[at] = line
    text.add(styled(edit rng, line))
  }

  var expected = List<(List<Leg>, List<Text>)>()
  for _ in 0..rng.between(1, 4) {
    legs = List.filled_by(rng.between(1, 99), _ => any_leg(edit rng))
    var lines = legs.map(each => leg_line(each)), settings = copy common
    for at, line in setting_lines(any_rules(edit rng)) {
      if rng.below(2) == 0 { continue }
      settings[at] = line
      lines.insert(rng.between(0, lines.size), line)
    }

    text.add(styled(edit rng, "day"))
    for line in lines { text.add(styled(edit rng, line)) }

    var in_order = List<Leg>()
    for slot in 0..12 {
      in_order.append(legs.filter(each => each.departs == 257 * slot))
    }

    expected.push((in_order, settings))
  }

  expect parse(text).map(day => (copy day.legs.values, setting_lines(day.rules))) == expected
}
