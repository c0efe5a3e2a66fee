// The event loop. It owns every socket, passes whole lines to the room, and sends what the room
// says.
//
// No client can hold up the others (rule 11), because its commands wait while it's behind in
// reading, and while other busy clients have their turns. One that has hung up is never behind, so
// it's stopped once enough of its replies have been thrown away.
import codec
import conns { Conns }
import net
import tasks
import ./inbox { Inbox, Input }
import ./lobby { ClientId, Output, max_visitors }
import ./pacer { RequestPacer }
import ./room { Event, Room }

// A client is behind once this many bytes wait for it. News still comes then, up to the second
// limit.
const max_unread = 1 << 20
const max_unread_while_behind = 2 << 20

// A script whose sender has hung up is carried out for this many bytes of replies.
const max_discarded = 1 << 20

// Work is measured in bytes of replies, since no slow command has a very short one. A round is all
// that's done between two waits. Once its share is spent, each client still gets a short turn.
const round_work = 1 << 20  // so that a quiet server doesn't split up a script
const min_turn_work = 16 << 10

const max_closing = 64
const goodbye_timeout = 2s

const limits = conns.Limits {
  max_unsent_bytes: max_unread,
  // Both planners, the visitors and the closing connections always leave room for a new client.
  max_connections: 2 + max_visitors + max_closing + 1,
  idle_timeout: 1h,  // A planner may think for a long time.
  write_timeout: 30s,
}

// What the server keeps for one client.
type Session {
  inbox: Inbox = Inbox.new(),
  requests: RequestPacer,
  is_behind: Bool = false,
  is_waiting_for_turn: Bool = false,
  discard_allowance: Size = max_discarded,
}

fn Session.new() -> Session { Session { requests: RequestPacer.new() } }

fn Session.is_paused(self) -> Bool { @is_behind or @is_waiting_for_turn }

// What pauses a client's commands, or ends a pause. It can be paused for both reasons at once.
type FlowChange = fell_behind | caught_up | used_turn | got_turn

type Server {
  room: Room,
  connections: Conns<ClientId> = Conns.new(limits),
  // A client has a session for exactly as long as the room knows it.
  sessions: Map<ClientId, Session> = Map(),
  // Connections that the room is done with, but that may still be reading its last words, oldest
  // first.
  closing: List<ClientId> = [],
  outputs: Deque<Output> = Deque(),  // what the room has asked for, and is still to be done
  accepted_count: Int = 0,
  work_left: Size = 0,
}
  claim @room.is_idle()

// Serves the room on a listening socket until the task is canceled.
pub fn serve(listener: net.ConnId, take room: Room) {
  proved require room.is_idle()

  var server = Server { room }
  while not tasks.is_canceled() {
    server.wait(listener)
    server.start_round()
    while server.connections.next() is some(event) { server.handle(take event) }
  }

  tasks.uncanceled(goodbye_timeout, () => server.say_goodbye())
}

fn Server.wait(edit self, listener: net.ConnId) {
  @keep_committed_planner_connected()
  timeout = if @sessions.any((_, session) => session.is_waiting_for_turn) {
    0s
  } else if @sessions.any((_, session) => session.requests.has_untold()) {
    pacer.interval
  } else {
    limits.idle_timeout / 4
  }

  tasks.limit_waits(timeout, () => @connections.wait_and_accept([listener]))
}

// Silence mustn't close the connection of a planner who's waiting for the reveal. All connections
// share one idle timeout, but a pause starts it again, and no wait lasts nearly that long.
fn Server.keep_committed_planner_connected(edit self) {
  if @room.waiting_client() is some(client) and @sessions.get(client) is some(session) {
    @connections.pause(client, true)
    @connections.pause(client, session.is_paused())
  }
}

fn Server.start_round(edit self) {
  @work_left = round_work
  for client in @sessions.keys() {
    @flush_request_if_due(client)
    if @sessions.get(client)?.is_waiting_for_turn == true {
      @change_flow(client, :got_turn)
      @give_turn(client)
    }

    @carry_out_outputs()
  }
}

fn Server.handle(edit self, take event: conns.Event<ClientId>) {
  match take event {
    :accepted(socket, _) => @accept(take socket)
    :data(client, bytes) => {
      if edit @sessions.get(client) is some(session) { session.inbox.add(bytes) }
      @give_turn(client)
    }
    :read_closed(client) => {
      if edit @sessions.get(client) is some(session) { session.inbox.finish() }
      @give_turn(client)
    }
    :writable(client) => {
      @change_flow(client, :caught_up)
      @give_turn(client)
    }
    :closed(client, _) => {
      // `conns` may report a reset straight after the data that came before it. To hang up then on
      // a client that's only waiting for its turn would drop the rest of its script. One that's
      // behind too would never be resumed, since no :writable can follow.
      if edit @sessions.get(client) is some(session)
          and session.is_waiting_for_turn
          and not session.is_behind {
        session.inbox.finish()
      } else {
        @hang_up(client)
      }
    }
  }

  @carry_out_outputs()
}

fn Server.accept(edit self, take socket: net.Conn) {
  @accepted_count +%= 1  // An id only has to differ from those in use, which `add` checks.
  client = ClientId(@accepted_count)
  if not @connections.add(client, take socket) { return }
  @sessions[client] = Session.new()
  @tell_room(client, :connect)
}

// Taking turns

// Answers the client until it has to wait for something.
fn Server.give_turn(edit self, client: ClientId) {
  @work_left = max(@work_left, min_turn_work)

  // Any line can end the connection, and then the lines after it are dropped.
  while edit @sessions.get(client) is some(session) and not session.is_paused() {
    if @work_left == 0 { return @change_flow(client, :used_turn) }
    input = session.inbox.next() else return
    @answer(client, input)
    @carry_out_outputs()
  }
}

fn Server.change_flow(edit self, client: ClientId, change: FlowChange) {
  edit session = @sessions.get(client) else return
  match change {
    :fell_behind => session.is_behind = true
    :caught_up => session.is_behind = false
    :used_turn => session.is_waiting_for_turn = true
    :got_turn => session.is_waiting_for_turn = false
  }

  @connections.pause(client, session.is_paused())
  limit = if session.is_behind { max_unread_while_behind } else { max_unread }
  @connections.set_max_unsent(client, limit)
}

// Answering

fn Server.answer(edit self, client: ClientId, input: Input) {
  match input {
    :line(line) => if Event.of_line(line) is some(event) { @tell_room(client, event) }
    :no_newline => @say(client, "error: your last line had no newline, so it was ignored")
    :too_long => {
      @say(client, "error: that line is too long")
      @hang_up(client)
    }
    :http => @hang_up(client)
    :end => {
      @flush_request(client)
      @hang_up(client)
    }
  }
}

// Its outputs only join a queue, since this is also called while others are being carried out.
fn Server.tell_room(edit self, client: ClientId, event: Event) {
  answer = @room.handle(client, event, Clock.monotonic(), () => codec.hex(Random.bytes(16)))
  for output in take answer { @outputs.push_back(output) }
}

fn Server.carry_out_outputs(edit self) {
  while @outputs.pop_front() is some(output) {
    match output {
      :say(client, text) => @say(client, text)
      :request(client, text) => {
        if edit @sessions.get(client) is some(session) { session.requests.put(text) }
        @flush_request_if_due(client)
      }
      :hang_up(client) => @hang_up(client)
    }
  }
}

// Sending

// Sends any text but the news of a request. If such news is untold, it goes first, due or not.
fn Server.say(edit self, client: ClientId, text: Str) {
  @flush_request(client)
  @queue_line(client, text)
}

fn Server.flush_request_if_due(edit self, client: ClientId) {
  edit session = @sessions.get(client) else return
  if session.requests.take_if_due() is some(text) { @queue_line(client, text) }
}

fn Server.flush_request(edit self, client: ClientId) {
  edit session = @sessions.get(client) else return
  if session.requests.take_now() is some(text) { @queue_line(client, text) }
}

// Every text ends up here, where it counts as work, and toward what the client has left unread.
fn Server.queue_line(edit self, client: ClientId, text: Str) {
  line = "{text}\n"
  @work_left = max(@work_left - line.size, 0)
  match @connections.send(client, line) {
    :queued => {}
    :closed => @discard(client, line)
    :full => {
      // Nothing is written between waits, so even a fast reader can get this far behind.
      @change_flow(client, :fell_behind)
      if @connections.send(client, line) is :full {
        Log.line("dropped a client that wasn't reading its replies")
        @connections.abort(client)
        @hang_up(client)
      }
    }
  }
}

// This is all that limits the work that a client who has hung up can leave to be done.
fn Server.discard(edit self, client: ClientId, line: Str) {
  edit session = @sessions.get(client) else return
  if line.size > session.discard_allowance { return @hang_up(client) }
  session.discard_allowance -= line.size
}

// Closing

fn Server.hang_up(edit self, client: ClientId) {
  if @sessions.swap_remove(client) is none { return }
  @close(client)
  @tell_room(client, :disconnect)
}

// A connection stays open until its client has read everything, which a client can drag out.
fn Server.close(edit self, client: ClientId) {
  @connections.close(client)
  @closing.push(client)
  @closing.retain(each => @connections.has(each))
  if @closing.size > max_closing { @connections.abort(@closing.remove(0)) }
}

fn Server.say_goodbye(edit self) {
  for client in @sessions.keys() {
    @say(client, "* the server is shutting down")
    @connections.close(client)
  }

  while not @connections.is_empty() and not tasks.is_canceled() {
    @connections.wait()
    while @connections.next() is not none {}
  }
}
