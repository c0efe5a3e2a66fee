// These tests run the real main on a simulated network and clock.
import server/scenarios { checkpoint, run_command, send_sigterm }
import ./scenes/helpers { connect, seat_both, send, send_last, shuttle, three_days, with_server }

test "a shutdown tells the clients, and doesn't wait long for them" with scenarios {
  with_server(() => {
    connect("ann")
    since = checkpoint()
    send_sigterm()
    expect since.exit_codes() == [0]
    expect checkpoint().at - since.at < 3000
    expect send_last("ann", "") == "* the server is shutting down\n"
  })
}

// Plays one planner's moves, and returns all that the rival and a bystander are sent meanwhile.
fn seen_by_others(planner: Str, rival: Str, moves: Str) -> Text {
  var seen = ""
  with_server(() => {
    _ = seat_both()
    connect("bystander")
    _ = send(rival, "add A 1 3 9\n")
    for line in moves.lines() + ["commit"] { _ = send(planner, "{line}\n") }
    for name in [rival, "bystander"] {
      seen.add(send(name, "legs\nplan\nadd B 2 7 13\nadd C 1\nremove D 4\ncommit\n"))
    }
  })

  seen
}

test "what others are sent before the reveal is the same whatever a planner builds" with scenarios {
  (planner, rival) = each(("ann", "bo"), ("bo", "ann"))
  moves = "add A 1 3 9\nadd B 13 2 7\ncommit\nmove B 13 3\nadd D 4 99\nadd D 4\nclear D\nplan\nlegs"
  seen = seen_by_others(planner, rival, moves)
  expect seen.starts_with("* {planner} has committed\n23 legs.")
  expect seen == seen_by_others(planner, rival, "")
}

// Expects the server to refuse to start, and returns what it says is wrong.
fn complaint(contents: [u8], flags: Str = "--schedule schedule.txt") -> Text {
  var message = ""
  scenarios.run(main, autostart: false, files: [("schedule.txt", contents)], () => {
    ended = run_command("--listen 127.0.0.1:8090 {flags}")
    expect ended.exit_code == 2 and ended.stdout == ""
    message = ended.stderr
  })

  message
}

test "a schedule with a wrong line is refused, with that line's number" with scenarios {
  (number, line, expected) = each(
    (12, "PHX 22:40 SLC 00:20", "line 12: a leg must land later than it leaves"),
    (7, "SLC 06:00 SLC 07:30", "line 7: a leg's two airports must differ"),
    (7, "SLC 24:00 DEN 07:30+1", "line 7: a time is 0:00 to 23:59"),
    (7, "SLC 06:00 DEN 07:30 737", "line 7: expected day by itself, a setting, or a leg"),
    (3, "turn 4", "line 3: the setting turn takes one number of minutes, from 5 to 240"),
    (21, "turn 25", "line 21: the setting turn is given twice"),
    (23, "", "line 22: this day has no legs"),
    (2, "", "line 6: this day has no bases"),
  )
  var lines = three_days.lines()
  lines[number - 1] = line
  expect complaint(lines.join("\n")).contains("schedule.txt, {expected}")
}

test "a day that isn't there, an empty file and a missing one are refused" with scenarios {
  (contents, flags, expected) = each(
    (three_days, "--schedule schedule.txt --day 4", "schedule.txt: there is no day 4"),
    ("", "--schedule schedule.txt", "schedule.txt: the schedule has no days"),
    (three_days, "--schedule fall.txt", "fall.txt\": no such file"),
  )
  message = complaint(contents, flags)
  expect message.contains(expected) and not message.contains("line")
}

test "a day's 100th leg is refused" with scenarios {
  expect complaint(shuttle(100)).contains("schedule.txt, line 103: a day can have 99 legs at most")
}
