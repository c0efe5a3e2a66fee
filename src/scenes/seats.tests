// Taking a seat, getting it back, and losing it.
import tasks
import server/scenarios { close, wait, write_bytes }
import /src/plan { Plan }
import /src/screens
import /src/timetable { flight_day }
import ./helpers { connect, join, receive, resume_line, seat_both, send, send_last, with_server }

with scenarios

// Joining

test "two planners get the same legs, and a third client gets no seat" {
  with_server(() => {
    _ = seat_both()
    legs = "{screens.legs_report(Plan.new(flight_day(1)))}\n"
    expect send("ann", "legs\n") == legs
    expect send("bo", "legs\n") == legs
    expect legs.ends_with("\nOut of reach: 14 16 17\n")

    expect join("cy") == "error: both seats are taken\n"
    expect send("cy", "plan\n") == "error: you need a seat first. Type join NAME\n"
  })
}

test "one client can't take both seats, and two planners can't share a name" {
  with_server(() => {
    _ = join("ann")
    expect send("ann", "join bo\n") == "error: you already have a seat\n"
    expect join("ANN") == "error: that name is taken. If it's yours, type resume KEY\n"
  })
}

test "of four clients who join at once, two are seated" {
  with_server(() => {
    replies = simulate(only: [], () => tasks.map_index(4, i => join("planner{i}")))
    expect replies.count(reply => reply.contains("Day 1 has")) == 2
    expect replies.count(reply => reply == "error: both seats are taken\n") == 2
  })
}

test "whoever takes an open seat doesn't get the plan that was made there" {
  with_server(() => {
    _ = seat_both()
    expect send("bo", "add A 1 3 9\n").starts_with("Pairing A is accepted.")
    expect send_last("bo", "quit\n") == "Goodbye.\n"
    expect receive("ann") == "* bo has left, and the seat is open\n"
    expect join("cy").contains("Your rival is ann.")
    expect send("cy", "plan\n") == "You have no pairings.\n"
  })
}

test "help and rules need no seat" {
  with_server(() => {
    connect("ann")
    expect send("ann", "help\n").starts_with("join NAME")
    expect send("ann", "rules\n").contains("9h00 on duty, 6h00 flying, 4 legs flown")
  })
}

// Coming back

test "a planner who loses the connection gets the plan back, and nobody else does" {
  with_server(() => {
    resume = seat_both().ann
    _ = send("ann", "add A 1 3 9\n")
    close("ann")
    expect receive("bo") == "* ann is away, and has 10 minutes to come back\n"

    expect join("cy") == "error: both seats are taken\n"
    expect send_last("cy", "resume {"0".repeat(32)}\nplan\n") == "error: no seat has that key\n"

    connect("ann")
    expect send("ann", resume).starts_with("Welcome back, ann.\nDay 1 has")
    expect send("ann", "plan\n").starts_with("Pairing A is accepted.")
    expect receive("bo") == "* ann is back\n"
  })
}

test "each join gets a new key, and only the whole of a current one opens its seat" {
  with_server(() => {
    old_resume = resume_line(join("ann"))
    _ = send_last("ann", "quit\n")
    resumes = [resume_line(join("ann2")), resume_line(join("bo"))]
    expect Set.of(resumes[..] + [old_resume]).size == 3
    expect resumes.all(line => line.size == "resume \n".size + 32)

    whole = resumes[0].trim_end()
    for at, line in [old_resume, "{whole[..whole.size - 1]}\n", "{whole}0\n"] {
      connect("thief{at}")
      expect send_last("thief{at}", line) == "error: no seat has that key\n"
    }

    connect("laptop")
    expect send("laptop", resumes[1]).starts_with("Welcome back, bo.")
  })
}

test "a key can be typed in capitals" {
  with_server(() => {
    resume = resume_line(join("ann"))
    connect("laptop")
    expect send("laptop", resume.upper_ascii()).starts_with("Welcome back, ann.")
  })
}

test "of three clients who resume one seat at once, one keeps it and its plan" {
  with_server(() => {
    resume = resume_line(join("ann"))
    _ = send("ann", "add A 1 3 9\n")
    names = ["laptop", "phone", "desk"]
    for name in names { connect(name) }
    replies = simulate(only: [], () => tasks.map(names, name => write_bytes(name, resume, 1s)))
    expect replies.all(reply => reply.bytes().starts_with("Welcome back, ann."))
    plans = (names[..] + ["ann"]).map(name => send(name, "plan\n"))
    expect plans.count(reply => reply.contains("Pairing A is accepted.")) == 1
  })
}

test "a key moves the seat away from a connection that's still open" {
  with_server(() => {
    resume = resume_line(join("ann"))
    connect("laptop")
    _ = send("laptop", resume)
    expect send_last("ann", "") == "* your seat has moved to another connection\n"
    expect send("laptop", "plan\n") == "You have no pairings.\n"
  })
}

test "a planner who was away at the reveal can still read the result" {
  with_server(() => {
    resume = seat_both().ann
    _ = send("ann", "add A 1 3 9\ncommit\n")
    close("ann")
    _ = send("bo", "commit\nquit\n")
    _ = join("cy")
    expect send("cy", "result\n") == "error: you haven't finished a duel yet\n"

    connect("ann")
    expect send("ann", resume).contains("Day 2 has")
    expect send("ann", "result\n").ends_with("ann wins, with 2000 penalty points to 2300.\n")
  })
}

// Being away or silent

test "after ten minutes away, a seat goes to a newcomer without its plan" {
  with_server(() => {
    resume = seat_both().ann
    _ = send("ann", "add A 1 3 9\n")
    close("ann")
    wait(590s)
    expect join("cy") == "error: both seats are taken\n"
    wait(10s)
    expect send("cy", "join cy\n").contains("Your rival is bo. Type legs to start.")
    expect send("cy", "plan\n") == "You have no pairings.\n"

    connect("ann")
    expect send_last("ann", resume) == "error: no seat has that key\n"
  })
}

test "after ten minutes away, a planner's own join discards her plan and her key" {
  with_server(() => {
    old_resume = seat_both().ann
    _ = send("ann", "add A 1 3 9\n")
    close("ann")
    expect receive("bo") == "* ann is away, and has 10 minutes to come back\n"
    wait(11m)
    expect resume_line(join("ann")) != old_resume
    expect send("ann", "plan\n") == "You have no pairings.\n"
    expect receive("bo") == "* ann has left, and the seat is open\n* ann has joined\n"

    connect("laptop")
    expect send_last("laptop", old_resume) == "error: no seat has that key\n"
  })
}

test "a planner who is silent for an hour is disconnected, and keeps the plan" {
  with_server(() => {
    resume = seat_both().ann
    _ = send("ann", "add A 1 3 9\n")
    wait(59m)
    expect send("bo", "plan\n") == "You have no pairings.\n"
    wait(1m)
    expect receive("bo") == "* ann is away, and has 10 minutes to come back\n"
    expect send_last("ann", "") == ""
    expect send("laptop", "{resume}plan\n").contains("Pairing A is accepted.")
  })
}
