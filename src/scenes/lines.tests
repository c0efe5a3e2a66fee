// How the bytes that a client sends become commands.
import server/scenarios
import ./helpers {
  backward, connect, fill_plan, join, pipe_in, receive, send, send_last, with_server,
}

with scenarios

// Whole lines

test "a line may arrive in pieces or end in CR LF, and nothing is read after quit" {
  with_server(() => {
    connect("ann")
    expect send("ann", "\n  \nfly\n").starts_with("error: unknown command")
    expect send("ann", "qu") == ""
    expect send_last("ann", "it\r\nfly\n") == "Goodbye.\n"
  })
}

test "a byte-order mark spoils only the first command" {
  with_server(() => {
    connect("cy")
    expect send("cy", "\u{feff}join cy\n") == "error: unknown command. Type help for a list\n"
    expect send("cy", "join cy\n").starts_with("Hello, cy.")
  })
}

test "a line that's too long, or an HTTP request, ends the connection" {
  with_server(() => {
    connect("long")
    expect send_last("long", "x".repeat(2000)) == "error: that line is too long\n"
    connect("browser")
    expect send_last("browser", "POST / HTTP/1.1\r\n\r\nquit\n") == ""
  })
}

test "a planner who sends a long script, and reads its replies, isn't dropped" {
  with_server(() => {
    script = "join ann\nadd A 8 15 21 23\n{"move A 8 4\nmove A 8 1\n".repeat(2500)}commit\n"
    replies = send("ann", script)
    expect replies.count("Pairing A is") == 5001
    expect replies.ends_with("Your plan is committed.\n")
  })
}

type Word = plan | legs | help | commit | typo
type Repeats = Int where 1 <= it <= 30
type Runs = List<(Word, Repeats)> where it.size <= 3

// Returns the replies to a planner who sends these pieces in turn.
fn replies_to(pieces: [Text]) -> Text {
  var replies = ""
  with_server(() => {
    _ = join("ann")
    fill_plan("ann", backward(23))
    for piece in pieces { replies.add(send("ann", piece)) }
  })

  replies
}

test "commands get the same replies, whether they're sent one by one or all at once" (
  runs: Runs,
  quits: Bool,
) {
  var lines = List<Text>()
  for (word, repeats) in runs { lines.append(List.filled(repeats, "{word.name}\n")) }
  if quits { lines.push("quit\n") }
  expect replies_to([lines.join("")]) == replies_to(lines)
}

// A last line with no newline

const no_newline = "error: your last line had no newline, so it was ignored\n"

test "a last line with no newline is ignored, and its sender is told" {
  (last_line, ending) = each(("commit", no_newline), ("  ", ""))
  with_server(() => {
    _ = join("ann")
    replies = pipe_in("join bo\nadd A 1 3 9\n{last_line}")
    expect replies.contains("Pairing A is accepted.\n   1  ORD 05:15 - BNA 06:45\n")
    expect replies.ends_with("3 legs flown\n{ending}")
    expect receive("ann") == "* bo has joined\n* bo is away, and has 10 minutes to come back\n"
  })
}

table ScriptLine | text: Str {
  help           | "help\n"
  indented       | " \t commit \r\n"
  blank          | " \t\r\n"
  accented       | "é\n"
  longest        | "{"x".repeat(1023)}\n"
}

type ScriptLines = List<ScriptLine> where it.size <= 4
type CutSize = Int where 0 <= it <= 12

test "wherever a script is cut short, its whole lines are answered, and the rest is reported" (
  lines: ScriptLines,
  cut_size: CutSize,
  is_far_behind: Bool,
) {
  with_server(() => {
    opening = "help\n".repeat(if is_far_behind { 2000 } else { 5 })
    script = "{opening}{lines.map(line => line.text).join("")}".into_bytes()
    sent = script[..script.size - cut_size]
    (whole_lines, rest) = sent.cut_last('\n')
    is_blank = (rest else panic("no newline")).all(byte => " \t\r".has(byte))
    expect pipe_in(sent)
      == "{pipe_in(concat([whole_lines, "\n"]))}{if is_blank { "" } else { no_newline }}"
  })
}

test "a last line with no newline is reported up to the longest that's allowed" {
  with_server(() => {
    expect pipe_in("x".repeat(1023)).ends_with(no_newline)
    expect pipe_in("x".repeat(1025)).ends_with("help.\nerror: that line is too long\n")
    expect pipe_in("quit\nx").ends_with("Goodbye.\n")
  })
}
