// Playing an airline's own schedule. Those that are refused are in main.tests.
import server/scenarios { remove_file }
import /src/screens
import ./helpers {
  join, spring, fill_plan, receive, seat_both, send, shuttle, three_days, with_schedule,
}

with scenarios

test "both planners get the schedule's first day, with its bases and limits" {
  contents = each(
    copy three_days.bytes,
    concat(["\u{feff}", three_days.replace("\n", "\r\n"), "\r\n"]),
    concat(["# Z", [0xfc], "rich\n", three_days]),
  )
  with_schedule(contents, [], () => {
    _ = seat_both()
    for name in ["ann", "bo"] {
      expect send(name, "legs\n") == """
        8 legs. The crew bases are DEN and SLC.
           1  BOI 05:30 - DEN 07:25
           2  SLC 06:00 - DEN 07:30
           3  DEN 06:00 - BOI 08:00
           4  BOI 08:39 - DEN 10:30
           5  BOI 08:40 - DEN 10:35
           6  DEN 16:30 - SLC 18:00
           7  SLC 18:40 - PHX 20:20
           8  PHX 22:40 - SLC 00:20+1
        Out of reach: 1 4

        """
    }

    for name in ["ann", "bo", "visitor"] {
      rules = send(name, "rules\n")
      expect rules.contains("(DEN and SLC are bases)") and rules.contains("at least 40 minutes")
      expect rules.contains(": 12h00 on duty, 8h00 flying, 4 legs flown\n")
    }
  })
}

// Expects the reply to Ann's or Bo's edit to have this verdict and this ending.
fn expect_report(name: Str, line: Str, verdict: Str, ending: Str) {
  reply = send(name, "{line}\n")
  expect reply.lines()[0].contains(" is {verdict}") and reply.ends_with("{ending}\n")
}

test "pairings are checked by the schedule's rules" {
  with_schedule(three_days, [], () => {
    _ = seat_both()
    too_soon = "leg 4 leaves at 08:39, but after leg 3 the crew is ready at 08:40"
    expect_report("ann", "add A 3 4", "a draft", too_soon)
    expect_report("ann", "add B 3 5", "accepted", "2 crews on leg 3: 1 must ride")
    expect_report("ann", "add C 2 6", "accepted", "12h00 on duty, 3h00 flying, 2 legs flown")
    too_long = "18h20 on duty, 6h20 flying, 4 legs flown\n   !  breach: over 12h00 on duty"
    expect_report("ann", "add C 7 8", "accepted", too_long)
    not_back = "it ends at DEN, and has to get back to SLC\n   !  2 crews on leg 2: 1 must ride"
    expect_report("ann", "add D 2", "a draft", not_back)
  })
}

test "the next day brings its own rules, and leaves the last result as it was" {
  with_schedule(three_days, [], () => {
    _ = seat_both()
    _ = send("ann", "add A 3 5\nadd B 2 6\nadd C 7 8\ncommit\n")
    verdict = "ann wins, with 200 penalty points to 270.\n"
    expect send("bo", "add A 3 5\nadd B 2 6 7 8\ncommit\n").contains(verdict)
    expect send("ann", "again\n").contains(verdict)
    result = send("bo", "result\n").trim_prefix("* ann wants to play again\n")
    expect result.contains("breach: over 12h00 on duty") and result.ends_with(verdict)

    for reply in [send("bo", "again\n"), receive("ann")] {
      expect reply.starts_with("Day 2 has 2 legs.")
    }

    rules = send("ann", "rules\n")
    expect rules.contains("(ORD is the base)") and rules.contains("at least 20 minutes")
    expect rules.contains(": 12h00 on duty, 8h00 flying, 1 leg flown\n")
    expect send("bo", "result\n") == result
  })
}

test "a day that runs past midnight is played and scored" {
  with_schedule(three_days, ["--day", "2"], () => {
    _ = seat_both()
    expect send("ann", "legs\n").lines() == [
      "2 legs. The crew base is ORD.",
      "   1  ORD 23:00 - MSP 00:25+1",
      "   2  MSP 00:45+1 - ORD 02:10+1",
    ]
    too_many = "3h10 on duty, 2h50 flying, 2 legs flown\n   !  breach: over 1 leg flown"
    expect_report("ann", "add A 1 2", "accepted", too_many)
    draft = send("bo", "add A 2 1\n")
    expect draft.starts_with("Pairing A is a draft")
    expect draft.contains("leg 1 leaves at 23:00, but after leg 2 the crew is ready at 02:30+1\n")

    _ = send("bo", "clear A\nadd A 1 d2\nadd B d1 2\ncommit\n")
    expect send("ann", "commit\n").contains("bo wins, with 60 penalty points to 70.")
  })
}

test "day 1 follows the schedule's last, even if the file is gone" {
  with_schedule(three_days, ["--day", "3"], () => {
    _ = seat_both()
    remove_file("schedule.txt")
    expect send("ann", "legs\n").lines() == [
      "1 leg. The crew bases are DEN and SLC.",
      "   1  DAY 07:00 - DEN 09:50",
      "Out of reach: 1",
    ]
    rules = send("ann", "rules\n")
    expect rules.contains("at least 40 minutes") and rules.contains(", 4 legs flown\n")
    expect send("bo", "add A 1\nclear A\n").starts_with("Pairing A is a draft")

    _ = send("ann", "commit\n")
    expect send("bo", "commit\nagain\n").contains("It's a draw, with 100 penalty points each.")
    for reply in [send("ann", "again\n"), receive("bo")] {
      expect reply.contains("Day 1 has 8 legs.")
    }
  })
}

test "a schedule of one day plays it again, with empty plans" {
  with_schedule("bases DEN\nday\nDEN 6:00 BOI 8:00", [], () => {
    _ = seat_both()
    for name in ["ann", "bo"] { _ = send(name, "commit\n") }
    _ = send("ann", "again\n")
    expect send("bo", "again\n")
      .ends_with("Day 1 has 1 leg. Your rival is ann. Type legs to start.\n")
  })
}

test "legs answers on a day with too many pairings to try" {
  with_schedule(shuttle(99), [], () => {
    _ = seat_both()
    expect send("ann", "legs\n").ends_with("  99  AAA 16:20 - BBB 16:25\nOut of reach: 99\n")
  })
}

test "a count of four digits stays apart from its label, and lined up" {
  with_schedule(shuttle(99), [], () => {
    _ = seat_both()
    fill_plan("ann", List.filled_by(98, at => at + 1))
    for name in ["ann", "bo"] { _ = send(name, "commit\n") }
    expect receive("ann").contains("""
      Uncovered    1 x 100 =   100            Uncovered  99 x 100 =  9900
      Deadheads 2450 x  30 = 73500            Deadheads   0 x  30 =     0
      Breaches    78 x  70 =  5460            Breaches    0 x  70 =     0
      Penalty                79060            Penalty                9900

      bo wins, with 9900 penalty points to 79060.
      """)
  })
}

// Mistakes that get no warning

test "a day can need more than 26 pairings, and have no leg out of reach" {
  legs = "DEN 6:00 BOI 7:00\nBOI 8:00 DEN 9:00\n".repeat(27)
  with_schedule("bases DEN\nday\n{legs}", [], () => {
    _ = seat_both()
    listing = send("ann", "legs\n")
    expect listing.starts_with("54 legs.") and listing.lines().size == 55
    expect not listing.contains("Out of reach")
    for letter in 0..26 {
      name = screens.letter_name(letter)
      expect send("ann", "add {name} {letter + 1} {letter + 28}\n")
        .starts_with("Pairing {name} is accepted.")
    }

    expect send("ann", "plan\n").ends_with("\nUncovered legs: 27 54\n")
    _ = send("ann", "commit\n")
    expect send("bo", "commit\n").contains("ann wins, with 200 penalty points to 5400.")
  })
}

test "a comment runs past a bare CR, and a row that starts with #N/A is one" {
  last_line = each("#N/A,8:40,DEN,10:35", "# back\rBOI 8:40 DEN 10:35")
  with_schedule("bases DEN\nday\nDEN 6:00 BOI 8:00\n{last_line}\n", [], () => {
    _ = join("ann")
    expect send("ann", "legs\n")
      == "1 leg. The crew base is DEN.\n   1  DEN 06:00 - BOI 08:00\nOut of reach: 1\n"
  })
}

test "the opening settings of a second schedule fall in the first one's last day" {
  with_schedule("{spring}\nlegs 1\nday\nDEN 6:00 BOI 8:00\n", ["--day", "2"], () => {
    _ = join("ann")
    expect send("ann", "rules\n").contains(", 1 leg flown\n")
    expect send("ann", "day 3\nrules\n").contains(", 4 legs flown\n")
  })
}
