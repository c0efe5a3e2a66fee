// Plays each game twice on the real main, once with Ann's moves and once without them. Until the
// reveal, everyone else has to be sent the same bytes in both.
import server/scenarios { close, wait }
import ./helpers { connect, seat_both, send, with_server }

with scenarios

type Person = ann | bo | cy

// With so few legs and letters, random moves often meet.
table Move  | line: Str {
  legs      | "legs"
  plan      | "plan"
  add_trip  | "add A 1 3 9"
  add_other | "add B 2 7 d13"
  add_draft | "add Z 4"
  add_wrong | "add C 99"
  mistype   | "add C"
  remove    | "remove A 3"
  reorder   | "move B 2 3"
  clear     | "clear Z"
  commit    | "commit"
}

type Word = help | rules | result | again | quit
type Number = Int where 0 <= it <= 2

type Action =
  | move(Move)
  | say(Word)
  | day(Number)
  | join
  | resume
  | resume_elsewhere  // while the old connection is still open
  | guess_key
  | drop
  | wait_long
  | blank_line

type Step = (Person, Action)
type Script = List<Step> where it.size <= 24

type Player { connection: Text, key: Text = "none", has_committed: Bool = false }

type Game {
  players: List<Player> = Person.all.map(person => Player { connection: person.name }),
  seen: List<(Person, Text)> = [],  // all that Bo and Cy were sent
  // The steps so far, with a blank line in place of each of Ann's moves but a commit that
  // succeeded.
  public_steps: List<Step> = [],
}

// Returns all that has arrived for the person. A key is hidden only in the reply to their own join.
fn Game.send(edit self, person: Person, text: Str) -> Text {
  edit player = @players[Int(person)]
  reply = send(player.connection, text)
  if reply.contains("Your plan is committed.") { player.has_committed = true }
  if text.starts_with("join") and reply.cut_text("come back with: resume ").1 is some(rest) {
    player.key = rest.first_bytes(32)
    player.has_committed = false
    return reply.replace(player.key, "KEY")
  }

  reply
}

// Returns what the person is sent in answer.
fn Game.act(edit self, person: Person, action: Action) -> Text {
  edit player = @players[Int(person)]
  line: Text = match action {
    :move(move) => move.line
    :say(word) => word.name
    :day(number) => "day {number}"
    :join => "join {person.name}"
    :resume | :resume_elsewhere => "resume {player.key}"
    :guess_key => "resume {"0".repeat(32)}"
    :drop | :wait_long | :blank_line => ""
  }

  if action is :resume_elsewhere { player.connection.add("+") }
  if action is :drop { close(player.connection) }
  if action is :wait_long { wait(11m) }
  @send(person, "{line}\n")
}

// Plays the steps up to the reveal.
fn play(steps: [Step]) -> Game {
  var game = Game {}
  with_server(() => {
    for (person, action) in steps {
      reply = game.act(person, action)
      if reply.contains("Type again to play the next day.") {
        expect game.players.count(player => player.has_committed) >= 2
        break
      }

      for each in Person.all {
        text = if each == person { reply + game.send(each, "") } else { game.send(each, "") }
        if each != :ann { game.seen.push((each, text)) }
      }

      is_secret =
        person == :ann and action is :move(_) and not reply.contains("Your plan is committed.")
      game.public_steps.push((person, if is_secret { :blank_line } else { action }))
    }
  })

  game
}

fn longest_hex_run(text: Str) -> Int {
  text.bytes.split_where(byte => byte.to_digit(16) is none).map(run => run.size).max() else 0
}

// Ann starts with accepted pairings and a draft. Returns all that the others were sent.
fn expect_no_leak(first: Person, second: Person, script: [Step]) -> Text {
  var steps: List<Step> = [(first, :join), (second, :join)]
  for move in [Move.add_trip, :add_other, :add_draft] { steps.push((:ann, :move(move))) }
  game = play(steps + script)
  expect play(game.public_steps).seen == game.seen

  // A leaked key might be the same in both games, so look for anything that's shaped like one.
  for (_, text) in game.seen { expect longest_hex_run(text) < 8 }
  game.seen.map(((_, text)) => text).join("")
}

test "whatever anyone does, others can't tell what Ann has built" (
  is_ann_first: Bool,
  script: Script,
) {
  _ = if is_ann_first {
    expect_no_leak(:ann, :bo, script)
  } else {
    expect_no_leak(:bo, :ann, script)
  }
}

test "no reply to day depends on Ann's plan" {
  (first, second) = each((Person.ann, Person.bo), (:bo, :ann))
  seen = expect_no_leak(first, second, [
    (:ann, :day(2)),
    (:bo, :day(2)),
    (:ann, :move(:add_draft)),
    (:ann, :day(1)),
    (:ann, :move(:commit)),
    (:ann, :move(:clear)),
    (:ann, :move(:commit)),
    (:bo, :day(1)),
  ])
  expect seen.contains("Day 2 has") and seen.contains("error: ann has committed, so the day")
}

test "no news of Ann depends on her plan, as planners drop, resume, quit and join" {
  (first, second) = each((Person.ann, Person.bo), (:bo, :ann))
  var script = List<Step>()
  for ann_moves in [[Move.commit, :plan], [:clear, :commit]] {
    for move in ann_moves { script.push((:ann, :move(move))) }
    for person in [Person.ann, :bo, :cy] {
      for action in [
        Action.drop,
        :guess_key,
        :resume,
        :resume_elsewhere,
        :join,
        :say(:result),
        :say(:again),
        :move(:legs),
        :move(:add_trip),
      ] {
        script.push((person, action))
      }
    }

    script.extend([(:bo, :say(:quit)), (:cy, :join), (:cy, :drop), (:bo, :wait_long), (:bo, :join)])
  }

  // Ann's committed plan is kept while she's away, and a new rival sits down against it.
  script.extend([(:ann, :drop), (:bo, :drop), (:ann, :wait_long), (:cy, :join), (:bo, :join)])
  script.extend([(:cy, :move(:legs)), (:ann, :resume), (:cy, :say(:quit)), (:bo, :join)])

  script.extend([(:ann, :say(:quit)), (:cy, :join), (:cy, :move(:plan))])
  seen = expect_no_leak(first, second, script)
  for news in [
    "is away, and has 10",
    "is away, and the committed plan",
    "is back",
    "has committed",
    "has left",
  ] {
    expect seen.contains("* ann {news}")
  }
}

// Plays one planner's moves, and returns all that the rival and a bystander are sent meanwhile.
fn seen_by_others(planner: Str, rival: Str, moves: Str) -> Text {
  var seen = ""
  with_server(() => {
    _ = seat_both()
    connect("bystander")
    _ = send(rival, "add A 1 3 9\n")
    for line in moves.lines() + ["commit"] { _ = send(planner, "{line}\n") }
    for name in [rival, "bystander"] {
      seen.add(send(name, "legs\nplan\nadd B 2 7 13\nadd C 1\nremove D 4\ncommit\n"))
    }
  })

  seen
}

test "what others are sent before the reveal is the same whatever a planner builds" {
  (planner, rival) = each(("ann", "bo"), ("bo", "ann"))
  moves = "add A 1 3 9\nadd B 13 2 7\ncommit\nmove B 13 3\nadd D 4 99\nadd D 4\nclear D\nplan\nlegs"
  seen = seen_by_others(planner, rival, moves)
  expect seen.starts_with("* {planner} has committed\n23 legs.")
  expect seen == seen_by_others(planner, rival, "")
}
