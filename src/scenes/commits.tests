// Committing, waiting for the rival, and the reveal.
import tasks
import server/scenarios { close, wait, write_bytes }
import ./helpers {
  ann_commits, bo_thinks, connect, join, receive, resume_line, seat_both, seat_both_and_commit,
  send, send_last, with_server,
}

with scenarios

// The reveal

test "the second commit reveals both plans to both planners, and then neither can change" {
  with_server(() => {
    _ = seat_both()
    _ = send("ann", "add A 1 3 9\n")
    expect send("ann", "commit\n") == "Your plan is committed.\n"
    expect receive("bo") == "* ann has committed\n"

    _ = send("bo", "add A 2 7 13\nadd B d1 3 9\n")
    for board in [send("bo", "commit\n"), receive("ann")] {
      expect board.contains("1  ORD 05:15 - BNA 06:45") and board.contains("13  CLT 10:50")
      expect board.contains("bo wins, with 1830 penalty points to 2000.")
    }

    for name in ["ann", "bo"] {
      expect send(name, "clear A\n") == "error: your plan is committed, so it can't change\n"
      expect send(name, "commit\n") == "error: your plan is committed, so it can't change\n"
    }
  })
}

test "the duel in README.md runs as shown" {
  with_server(() => {
    script = "join ann\nlegs\nadd A 1 9 3\nmove A 3 2\nadd B 4 10 18\nplan\ncommit\n"
    replies = send("ann", script)
    expect replies.contains("\n23 legs.") and replies.contains("leg 9 leaves CLT, but leg 1 lands")
    expect replies.ends_with("Your plan is committed.\n")

    _ = send("bo", "join bo\nadd A 2 7 13\nadd B d1 3 9\ncommit\n")
    expect receive("ann") == """
      * bo has joined
      * bo has committed
      == ann =============================    == bo ==============================

      Pairing A                               Pairing A
         1  ORD 05:15 - BNA 06:45                2  ATL 06:15 - PIT 08:00
         3  BNA 07:30 - CLT 08:45                7  PIT 08:55 - CLT 10:20
         9  CLT 09:25 - ORD 11:20               13  CLT 10:50 - ATL 11:55
      Pairing B                               Pairing B
         4  ATL 07:35 - DTW 09:25               d1  ORD 05:15 - BNA 06:45
        10  DTW 10:00 - STL 11:35                3  BNA 07:30 - CLT 08:45
        18  STL 12:30 - ATL 14:05                9  CLT 09:25 - ORD 11:20

      Uncovered legs                          Uncovered legs
         2 5 6 7 8 11 12 13 14 15                1 4 5 6 8 10 11 12 14 15
         16 17 19 20 21 22 23                    16 17 18 19 20 21 22 23

      Uncovered  17 x 100 =  1700             Uncovered  18 x 100 =  1800
      Deadheads   0 x  30 =     0             Deadheads   1 x  30 =    30
      Breaches    0 x  70 =     0             Breaches    0 x  70 =     0
      Penalty                1700             Penalty                1830

      ann wins, with 1700 penalty points to 1830.
      Type again to play the next day.

      """
  })
}

test "a plan that's mended by a move beats an empty one" {
  with_server(() => {
    _ = seat_both()
    _ = send("ann", "add A 1 9 3\nmove A 3 2\nadd B 4 10 18\ncommit\n")
    expect send("bo", "commit\n").contains("ann wins, with 1700 penalty points to 2300.")
  })
}

test "planners who commit at once each get one reveal" {
  with_server(() => {
    _ = seat_both()
    names = ["ann", "bo"]
    replies =
      simulate(only: [], () => tasks.map(names, name => send(name, "commit\n") + receive(name)))
    expect replies.all(reply => reply.count("It's a draw") == 1)
  })
}

test "a planner who has seen the reveal can't come back and plan that day again" {
  with_server(() => {
    _ = seat_both()
    _ = send("ann", "commit\n")
    _ = send("bo", "commit\nquit\n")
    expect join("bo2").contains("Day 2 has")
    expect receive("ann").contains("* bo2 has joined\nDay 2 has")
  })
}

// Going home

test "a planner can commit and go home, and a colleague plays against the plan later" {
  with_server(() => {
    resume = resume_line(join("ann"))
    ann_commits()
    close("ann")
    wait(12h)
    expect join("ANN") == "error: that name is taken. If it's yours, type resume KEY\n"
    expect join("bo").contains("Your rival, ann, has committed.")

    draw = "It's a draw, with 2000 penalty points each.\n"
    expect send("bo", "add B 4 10 18\ncommit\n").contains(draw)
    expect send("ann", "{resume}result\n").ends_with(draw)
  })
}

test "an abandoned plan blocks its seat only until somebody commits against it" {
  is_ann_first = each(true, false)
  with_server(() => {
    resume = seat_both_and_commit(is_ann_first)
    close("ann")
    expect receive("bo") == "* ann is away, and the committed plan is kept\n"
    wait(30m)
    expect join("cy") == "error: both seats are taken\n"
    expect receive("bo") == ""

    expect send("bo", "commit\n").contains("ann wins, with 2000 penalty points to 2300.")
    expect send("cy", "join cy\n").contains("Day 2 has")
    expect send("cy", "plan\n") == "You have no pairings.\n"
    expect send("cy", "result\n") == "error: you haven't finished a duel yet\n"
    connect("ann")
    expect send_last("ann", resume) == "error: no seat has that key\n"
  })
}

test "the reveal neither shortens nor restarts a planner's ten minutes" {
  with_server(() => {
    _ = seat_both_and_commit()
    close("ann")
    wait(5m)
    _ = send("bo", "commit\n")
    wait(290s)
    expect join("cy") == "error: both seats are taken\n"
    wait(10s)
    expect send("cy", "join cy\n").contains("Day 2 has")
  })
}

test "when both planners are away, a newcomer gets the seat that hasn't committed" {
  with_server(() => {
    resume = seat_both()
    ann_commits()
    _ = send("bo", "add B 4 10 18\n")
    close("bo")
    expect receive("ann") == "* bo is away, and has 10 minutes to come back\n"
    close("ann")
    wait(10m)

    expect join("cy").contains("Day 1 has 23 legs. Your rival, ann, has committed.")
    expect send("cy", "plan\n") == "You have no pairings.\n"
    expect send("ann", "{resume.ann}plan\n").contains("Pairing A is accepted.")
    connect("bo")
    expect send_last("bo", resume.bo) == "error: no seat has that key\n"
  })
}

test "of four clients who join at once, only one is seated against a kept plan" {
  with_server(() => {
    _ = join("ann")
    ann_commits()
    close("ann")
    wait(1h)
    replies = simulate(only: [], () => tasks.map_index(4, i => join("planner{i}")))
    expect replies.count(reply => reply.contains("Your rival, ann, has committed.")) == 1
    expect replies.count(reply => reply == "error: both seats are taken\n") == 3
  })
}

test "a planner who comes back and quits gives up the committed plan" {
  with_server(() => {
    resume = resume_line(join("ann"))
    ann_commits()
    close("ann")
    wait(2h)
    expect send_last("ann", "{resume}quit\n").ends_with("You have committed.\nGoodbye.\n")
    expect join("bo").contains("You have no rival yet.")
    expect send("bo", "commit\n") == "Your plan is committed.\n"
  })
}

// Waiting in silence

test "a committed planner can wait in silence for hours, and gets the reveal" {
  is_ann_first = each(true, false)
  with_server(() => {
    _ = seat_both_and_commit(is_ann_first)
    bo_thinks(12, 15m)
    for board in [send("bo", "commit\n"), receive("ann")] {
      expect board.contains("ann wins, with 2000 penalty points to 2300.")
    }
  })
}

test "the hour of silence starts again at the reveal" {
  with_server(() => {
    _ = seat_both_and_commit()
    bo_thinks(12, 15m)
    wait(10m)
    _ = send("bo", "commit\n")
    bo_thinks(59, 1m)
    wait(2m)
    expect receive("bo") == "* ann is away, and has 10 minutes to come back\n"
    expect send_last("ann", "").contains("ann wins, with 2000 penalty points to 2300.")
  })
}

test "a committed planner stays connected on a quiet server, even after resuming" {
  connection = each("ann", "laptop")
  with_server(() => {
    resume = resume_line(join("ann"))
    ann_commits()
    if connection == "laptop" { _ = send("laptop", resume) }
    wait(12h)
    expect join("bo").contains("Your rival, ann, has committed.")
    expect receive(connection) == "* bo has joined\n"
  })
}

test "while a committed planner waits, silence still closes the other connections" {
  with_server(() => {
    _ = seat_both_and_commit()
    connect("visitor")
    wait(59m)
    expect receive("ann") == ""
    expect not write_bytes("visitor", "", 1s).is_closed()
    wait(1m)
    expect receive("ann") == "* bo is away, and has 10 minutes to come back\n"
    for name in ["bo", "visitor"] { expect send_last(name, "") == "" }
  })
}

test "a committed planner who doesn't read is still dropped, however busy the server is" {
  help_count = each(200, 5000)  // Only the second is enough for her commands to be held.
  with_server(() => {
    resume = seat_both_and_commit()
    _ = write_bytes("ann", "help\n".repeat(help_count), 0s)
    bo_thinks(7, 4s)
    wait(2s)
    expect receive("bo") == "* ann is away, and the committed plan is kept\n"
    expect send("laptop", "{resume}plan\n").contains("Pairing A is accepted.")
  })
}
