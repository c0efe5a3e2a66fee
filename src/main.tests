// These tests run the real main on a simulated network and clock.
import server/scenarios { checkpoint, send_sigterm, write_bytes }
import ./plan { Plan }
import ./screens
import ./timetable { flight_day }

fn with_server(scenario: fn()) {
  scenarios.run(main, settings: ["--listen", "127.0.0.1:8090", "--day", "1"], scenario)
}

// Sends text on the named connection, which stays open, and returns what arrives within a second.
fn send(connection: Str, text: Str) -> Text {
  write_bytes(connection, text, 1s).bytes().utf8_lossy()
}

fn receive(connection: Str) -> Text { send(connection, "") }

// Sends text, expects the server to close the connection, and returns what it said first.
fn send_last(connection: Str, text: Str) -> Text {
  reply = write_bytes(connection, text, 1s)
  expect reply.is_closed()
  reply.bytes().utf8_lossy()
}

fn connect(connection: Str) {
  expect receive(connection).starts_with("Welcome to Pairing Duel.")
}

test "a line may arrive in pieces or end in CR LF, and nothing is read after quit" with scenarios {
  with_server(() => {
    connect("ann")
    expect send("ann", "\n  \nfly\n").starts_with("error: unknown command")
    expect send("ann", "qu") == ""
    expect send_last("ann", "it\r\nfly\n") == "Goodbye.\n"
  })
}

test "a line that's too long, or an HTTP request, ends the connection" with scenarios {
  with_server(() => {
    connect("long")
    expect send_last("long", "x".repeat(2000)) == "error: that line is too long\n"
    connect("browser")
    expect send_last("browser", "POST / HTTP/1.1\r\n\r\nquit\n") == ""
  })
}

test "a shutdown tells the clients, and doesn't wait long for them" with scenarios {
  with_server(() => {
    connect("ann")
    since = checkpoint()
    send_sigterm()
    expect since.exit_codes() == [0]
    expect checkpoint().at - since.at < 3000
    expect send_last("ann", "") == "* the server is shutting down\n"
  })
}

test "legs lists the day that --day names" with scenarios {
  with_server(() => {
    connect("ann")
    expect send("ann", "legs\n") == "{screens.timetable(Plan.new(flight_day(1)))}\n"
  })
}
