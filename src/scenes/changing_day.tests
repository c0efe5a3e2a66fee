// Asking for another day, by `again` or by `day`.
import tasks
import server/scenarios { close, wait }
import ./helpers {
  ann_commits, bo_thinks, connect, join, receive, reveal_plans, seat_both, seat_both_and_commit,
  send, send_last, spring, with_schedule, with_server,
}

with scenarios

// The next day

test "the next day starts when both have asked for it, with empty plans" {
  with_server(() => {
    _ = seat_both()
    expect send("ann", "again\n") == "error: this day isn't over yet\n"
    expect send("ann", "result\n") == "error: you haven't finished a duel yet\n"
    _ = send("ann", "add A 1 3 9\n")
    for next_day in [2, 3] {
      for name in ["ann", "bo"] { _ = send(name, "commit\n") }
      expect send("ann", "again\n").ends_with("The next day starts when bo types again.\n")
      expect send("bo", "again\n").starts_with("* ann wants to play again\nDay {next_day} has")
      expect receive("ann").starts_with("Day {next_day} has")
      expect send("ann", "plan\n") == "You have no pairings.\n"
      expect send("ann", "legs\n") == send("bo", "legs\n")
    }
  })
}

test "the next day starts when the only planner who hadn't asked for it leaves" {
  with_server(() => {
    _ = seat_both()
    for name in ["ann", "bo"] { _ = send(name, "commit\n") }
    expect send("ann", "again\n").ends_with("The next day starts when bo types again.\n")
    _ = send_last("bo", "quit\n")
    expect receive("ann").starts_with("* bo has left, and the seat is open\nDay 2 has")
  })
}

test "the next day starts when that planner's seat is freed, even by a join that's refused" {
  with_server(() => {
    _ = seat_both()
    for name in ["ann", "bo"] { _ = send(name, "commit\n") }
    _ = send("ann", "again\n")
    close("bo")
    wait(10m)
    expect join("ANN").starts_with("error: that name is taken")
    expect receive("ann").contains("* bo has left, and the seat is open\nDay 2 has")
    expect join("cy").contains("Day 2 has")
  })
}

// Picking a day

test "a planner with no rival changes the day at once" {
  with_server(() => {
    _ = join("ann")
    _ = send("ann", "add A 1 3 9\n")
    alone = "You have no rival yet. Type legs to start.\n"
    expect send("ann", "day 7\n") == "Day 7 has 25 legs. {alone}"
    expect send("ann", "plan\n") == "You have no pairings.\n"
    expect send("ann", "DAY 9999\n") == "Day 9999 has 22 legs. {alone}"
    expect join("bo").ends_with("\nDay 9999 has 22 legs. Your rival is ann. Type legs to start.\n")
  })
}

test "a day starts once both have asked for it, and that ends their requests" {
  with_server(() => {
    _ = seat_both()
    for _ in 0..2 {
      expect send("ann", "day 7\n") == "Day 7 starts when bo types day 7.\n"
    }

    expect receive("bo") == "* ann wants to play day 7\n"
    expect send("bo", "add B 4 10 18\n").starts_with("Pairing B is accepted.")
    expect send("bo", "day 8\n") == "Day 8 starts when ann types day 8.\n"
    expect receive("ann") == "* bo wants to play day 8\n"
    for reply in [send("ann", "day 8\n"), receive("bo")] {
      expect reply.starts_with("Day 8 has 24 legs.")
    }

    expect send("bo", "plan\n") == "You have no pairings.\n"
    expect send("bo", "day 7\n") == "Day 7 starts when ann types day 7.\n"
  })
}

test "asking for the current day only withdraws a request" {
  with_server(() => {
    _ = seat_both()
    _ = send("ann", "add A 1 3 9\nday 7\n")
    expect send("ann", "day 1\n") == "You're staying on day 1.\n"
    expect receive("bo") == "* ann wants to play day 7\n"
    expect send("bo", "day 7\n") == "Day 7 starts when ann types day 7.\n"
    expect send("ann", "plan\n").contains("Pairing A is accepted.")
  })
}

test "a finished day can be replayed, and the result and the key are kept" {
  with_server(() => {
    resume = seat_both_and_commit()
    _ = send("bo", "commit\n")
    expect send("ann", "day 1\n").ends_with("\nDay 1 starts when bo types day 1.\n")
    expect send("bo", "day 1\n").starts_with("* ann wants to play day 1\nDay 1 has 23 legs.")
    expect receive("ann").starts_with("Day 1 has 23 legs.")
    expect send("ann", "plan\n") == "You have no pairings.\n"
    expect send("ann", "result\n").contains("ann wins, with 2000 penalty points to 2300.")
    expect send("laptop", resume).contains("Welcome back, ann.\nDay 1 has 23 legs.")
  })
}

test "only a day that the schedule has can be picked, and only from a seat" {
  with_schedule(spring, ["--day", "1"], () => {
    _ = join("ann")
    for number in ["3", "0", "10000", "9".repeat(1019)] {
      expect send("ann", "day {number}\n")
        == "error: there is no day {number}, since the last is day 2\n"
    }

    for line in ["day", "day x", "day -1", "day 1 2"] {
      expect send("ann", "{line}\n") == "error: day NUMBER, as in: day 3\n"
    }

    expect send("ann", "day 2\n").starts_with("Day 2 has 2 legs.")
    expect send("ann", "legs\n").starts_with("2 legs. The crew base is ORD.\n")
    expect send("ann", "rules\n").contains("at least 20 minutes")
    connect("visitor")
    expect send("visitor", "day 1\n") == "error: you need a seat first. Type join NAME\n"
  })
}

test "planners who ask for a day at once each see it start once" {
  with_server(() => {
    _ = seat_both()
    names = ["ann", "bo"]
    replies =
      simulate(only: [], () => tasks.map(names, name => send(name, "day 7\n") + receive(name)))
    expect replies.all(reply => reply.count("Day 7 has 25 legs.") == 1)
  })
}

test "a command applies to the day that's running when it arrives, even a commit" {
  with_server(() => {
    _ = seat_both()
    _ = send("ann", "add A 1 3 9\nday 7\n")
    _ = send("bo", "day 7\n")
    expect send("ann", "commit\n")
      == "Day 7 has 25 legs. Your rival is bo. Type legs to start.\nYour plan is committed.\n"
    expect send("ann", "plan\n") == "You have no pairings.\n"
    expect send("bo", "commit\n").contains("It's a draw, with 2500 penalty points each.")
  })
}

// When a rival leaves

test "again asks for the next day, and a rival who leaves after the reveal grants a request" {
  with_server(() => {
    _ = seat_both()
    reveal_plans("ann", "bo")
    _ = send("ann", "day 7\n")
    expect receive("bo") == "* ann wants to play day 7\n"
    expect send("bo", "again\n") == "The next day starts when ann types again.\n"
    expect receive("ann") == "* bo wants to play again\n"
    for reply in [send("ann", "day 2\n"), receive("bo")] {
      expect reply.starts_with("Day 2 has 24 legs.")
    }

    reveal_plans("ann", "bo")
    _ = send("ann", "day 7\n")
    _ = send_last("bo", "quit\n")
    expect receive("ann").starts_with("* bo has left, and the seat is open\nDay 7 has 25 legs.")

    _ = join("cy")
    reveal_plans("ann", "cy")
    _ = send("ann", "again\n")
    for reply in [send("cy", "again\n"), receive("ann")] {
      expect reply.contains("Day 8 has 24 legs.")
    }
  })
}

test "a rival who leaves before the reveal ends a request" {
  does_quit = each(true, false)
  with_server(() => {
    _ = seat_both()
    _ = send("ann", "add A 1 3 9\nday 7\n")
    if does_quit {
      _ = send_last("bo", "quit\n")
      expect receive("ann") == "* bo has left, and the seat is open\n"
    } else {
      close("bo")
      wait(10m)
    }

    expect join("cy").contains("Day 1 has")
    expect send("cy", "day 7\n") == "Day 7 starts when ann types day 7.\n"
    expect send("ann", "plan\n").contains("Pairing A is accepted.")
  })
}

test "a newcomer plays the day that was asked for, unless the asker's seat is freed too" {
  (asker, rival) = each(("ann", "bo"), ("bo", "ann"))
  (does_asker_leave, day) = each((false, 7), (true, 2))
  with_server(() => {
    _ = seat_both()
    reveal_plans("ann", "bo")
    _ = send(asker, "day 7\n")
    close(rival)
    if does_asker_leave { close(asker) }
    wait(10m)
    expect join("cy").contains("\nDay {day} has")
  })
}

// When a planner has committed

test "a planner who has committed can't change the day, even with no rival" {
  with_server(() => {
    _ = join("ann")
    ann_commits()
    refusal = "error: your plan is committed, so the day can't change until the reveal\n"
    expect send("ann", "day 7\n") == refusal
    expect join("bo").contains("Day 1 has 23 legs. Your rival, ann, has committed.")
    expect send("bo", "day 7\n") == "Day 7 starts when ann types day 7.\n"
    expect receive("ann") == "* bo has joined\n* bo wants to play day 7\n"
    expect send("ann", "day 7\n") == refusal
    expect send("bo", "commit\n").contains("ann wins, with 2000 penalty points to 2300.")
    expect send("ann", "day 7\n").contains("\nDay 7 has 25 legs.")
  })
}

test "a request that was made before committing can't be granted until the reveal" {
  with_server(() => {
    _ = seat_both()
    _ = send("ann", "day 7\n")
    ann_commits()
    close("ann")
    expect receive("bo").ends_with("* ann is away, and the committed plan is kept\n")
    bo_thinks(4, 15m)
    expect send("bo", "day 7\n")
      == "error: ann has committed, so the day can't change until the reveal\n"
    expect send("bo", "commit\n").contains("ann wins, with 2000 penalty points to 2300.")
    expect send("bo", "day 7\n").starts_with("Day 7 has 25 legs. Your rival, ann, is away.")
  })
}

test "a planner who has committed can still withdraw a request" {
  with_server(() => {
    _ = seat_both()
    _ = send("ann", "day 7\n")
    ann_commits()
    expect send("ann", "day 1\n") == "You're staying on day 1.\n"
    expect send("bo", "commit\nday 7\n").ends_with("\nDay 7 starts when ann types day 7.\n")
  })
}

// When a planner is away

test "a request outlasts a connection, and a planner who is away isn't overruled" {
  with_server(() => {
    resume = seat_both().ann
    _ = send("ann", "day 7\n")
    close("ann")
    wait(20m)
    expect send("bo", "day 8\n").ends_with("\nDay 8 starts when ann types day 8.\n")
    expect send("bo", "day 7\n").starts_with("Day 7 has 25 legs. Your rival, ann, is away.")
    expect send("ann", resume).contains("Welcome back, ann.\nDay 7 has 25 legs.")
  })
}

test "a planner who comes back is told of the rival's request, if it still stands" {
  with_server(() => {
    resume = seat_both().bo
    close("bo")
    _ = send("ann", "day 7\n")
    welcome = "Welcome back, bo.\nDay 1 has 23 legs. Your rival is ann. Type legs to start.\n"
    connect("bo")
    expect send("bo", resume) == "{welcome}* ann wants to play day 7\n"
    _ = send("ann", "day 7\n")
    expect receive("bo") == ""

    _ = send("ann", "day 1\n")
    close("bo")
    connect("bo")
    expect send("bo", resume) == welcome
  })
}

test "a planner who comes back is told the day's number, if the rival asked by again" {
  with_server(() => {
    resume = seat_both().bo
    reveal_plans("ann", "bo")
    close("bo")
    _ = send("ann", "again\n")
    connect("bo")
    expect send("bo", resume)
      == "Welcome back, bo.\nDay 1 is over. Type result or again.\n* ann wants to play day 2\n"
    for reply in [send("bo", "again\n"), receive("ann")] {
      expect reply.contains("Day 2 has 24 legs.")
    }
  })
}
