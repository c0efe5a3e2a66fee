// Starting and stopping the server. All else that a client sees is tested in scenes/.
import server/scenarios { checkpoint, run_command, send_sigterm }
import ./scenes/helpers { connect, send_last, shuttle, three_days, with_server }

with scenarios

// Expects the server to refuse to start, and returns what it says is wrong.
fn complaint(contents: [u8], flags: Str = "--schedule schedule.txt") -> Text {
  var message = ""
  scenarios.run(main, autostart: false, files: [("schedule.txt", contents)], () => {
    ended = run_command("--listen 127.0.0.1:8090 {flags}")
    expect ended.exit_code == 2 and ended.stdout == ""
    message = ended.stderr
  })

  message
}

test "a schedule with a wrong line is refused, with that line's number" {
  (number, line, expected) = each(
    (12, "PHX 22:40 SLC 00:20", "line 12: a leg must land later than it leaves"),
    (7, "SLC 06:00 SLC 07:30", "line 7: a leg's two airports must differ"),
    (7, "SLC 24:00 DEN 07:30+1", "line 7: a time is 0:00 to 23:59"),
    (7, "SLC 06:00 DEN 07:30 737", "line 7: expected day by itself, a setting, or a leg"),
    (3, "turn 4", "line 3: the setting turn takes one number of minutes, from 5 to 240"),
    (21, "turn 25", "line 21: the setting turn is given twice"),
    (23, "", "line 22: this day has no legs"),
    (2, "", "line 6: this day has no bases"),
  )
  var lines = three_days.lines()
  lines[number - 1] = line
  expect complaint(lines.join("\n")).contains("schedule.txt, {expected}")
}

test "a day that isn't there, an empty file and a missing one are refused" {
  (contents, flags, expected) = each(
    (three_days, "--schedule schedule.txt --day 4", "schedule.txt: there is no day 4"),
    ("", "--schedule schedule.txt", "schedule.txt: the schedule has no days"),
    (three_days, "--schedule fall.txt", "fall.txt\": no such file"),
  )
  message = complaint(contents, flags)
  expect message.contains(expected) and not message.contains("line")
}

test "a day's 100th leg is refused" {
  expect complaint(shuttle(100)).contains("schedule.txt, line 103: a day can have 99 legs at most")
}

test "a shutdown tells the clients, and doesn't wait long for them" {
  with_server(() => {
    connect("ann")
    since = checkpoint()
    send_sigterm()
    expect since.exit_codes() == [0]
    expect checkpoint().at - since.at < 3000
    expect send_last("ann", "") == "* the server is shutting down\n"
  })
}
