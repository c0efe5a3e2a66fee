// Hands the server events in an order that the simulated network doesn't produce. Ann has no
// socket here, so her replies are thrown away, as they are once a connection has been reset.
const ann = ClientId(1)

// Ann's script gets more replies than fit in one turn, and ends with a commit.
fn server_in_mid_script() -> Server {
  var server = Server { room: Room.new(:made_up, 1) }
  server.sessions[ann] = Session.new()
  server.handle(:data(ann, "join ann\n{"help\n".repeat(100)}commit\n".into_bytes()))
  expect server.sessions.get(ann)?.is_waiting_for_turn == true
  server
}

// Returns all that the room says when a newcomer joins.
fn Server.greet_newcomer(edit self) -> Text {
  outputs = @room.handle(ClientId(2), :command(:join("bo")), Clock.monotonic(), () => "key")
  outputs.filter_map(output => if output is :say(_, text) { text } else { none }).join("\n")
}

test "a script is finished, though its connection closes while it waits for its turn" {
  var server = server_in_mid_script()
  server.handle(:closed(ann, :reset))
  server.start_round()
  expect server.sessions.is_empty()
  expect server.greet_newcomer().contains("Your rival, ann, has committed.")
}

test "a client that's behind too is let go as soon as it closes, since it can't catch up" {
  var server = server_in_mid_script()
  server.change_flow(ann, :fell_behind)
  server.handle(:closed(ann, :reset))
  expect server.sessions.is_empty()
  expect server.greet_newcomer().contains("Your rival, ann, is away.")
}
