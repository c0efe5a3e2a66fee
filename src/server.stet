// The event loop. It owns every socket, passes whole lines to the room, and sends what the room
// says.
import codec
import conns { Conns }
import net
import tasks
import ./inbox { Inbox, Input }
import ./lobby { ClientId, Output, max_visitors }
import ./pacer { RequestPacer }
import ./room { Event, Room }

const max_unread_replies = 1 << 20  // in bytes

// Work is measured in bytes of replies, since no slow command has a very short one. A round is all
// that's done between two waits. Once its share is spent, each client still gets a short turn.
const round_work = max_unread_replies  // so that a quiet server doesn't split up a script
const min_turn_work = 16 << 10

const max_closing = 64
const goodbye_timeout = 2s

const limits = conns.Limits {
  max_unsent_bytes: max_unread_replies,
  // Both planners, the visitors and the closing connections always leave room for a new client.
  max_connections: 2 + max_visitors + max_closing + 1,
  idle_timeout: 1h,  // A planner may think for a long time.
  write_timeout: 30s,
}

// What the server keeps for one client.
type Session {
  inbox: Inbox = Inbox.new(),
  is_held: Bool = false,      // until the client has read its replies
  is_deferred: Bool = false,  // until the next round
  // How many more bytes of replies may be thrown away, once the client can't be reached.
  discard_allowance: Size = max_unread_replies,
  requests: RequestPacer,
}

fn Session.is_paused(self) -> Bool { @is_held or @is_deferred }

type Server {
  room: Room,
  connections: Conns<ClientId> = Conns.new(limits),
  // A client has a session for exactly as long as the room knows it.
  sessions: Map<ClientId, Session> = Map(),
  // Connections that the room is done with, but that may still be reading its last words, oldest
  // first.
  closing: List<ClientId> = [],
  undelivered: Deque<Output> = Deque(),
  accepted_count: Int = 0,
  work_left: Size = 0,
}
  claim @room.is_idle()

// Serves the room on a listening socket until the task is canceled.
pub fn serve(listener: net.ConnId, take room: Room) {
  proved require room.is_idle()

  var server = Server { room }
  while not tasks.is_canceled() {
    server.wait(listener)
    server.start_round()
    while server.connections.next() is some(event) { server.handle(take event) }
  }

  tasks.uncanceled(goodbye_timeout, () => server.say_goodbye())
}

// Silence mustn't close the connection of a planner who's waiting for the reveal. All connections
// share one idle timeout, but a pause starts it again, so this does that well before it runs out.
fn Server.wait(edit self, listener: net.ConnId) {
  if @room.waiting_client() is some(client) and @sessions.get(client) is some(session) {
    @connections.pause(client, true)
    @connections.pause(client, session.is_paused())
  }

  timeout = if @sessions.any((_, session) => session.is_deferred) {
    0s
  } else if @sessions.any((_, session) => session.requests.has_untold()) {
    pacer.interval
  } else {
    limits.idle_timeout / 4
  }

  tasks.limit_waits(timeout, () => @connections.wait_and_accept([listener]))
}

fn Server.start_round(edit self) {
  @work_left = round_work
  for client in @sessions.keys() {
    @tell_request_if_due(client)
    if @sessions.get(client)?.is_deferred == true {
      @set_deferred(client, false)
      @give_turn(client)
    }

    @deliver()
  }
}

fn Server.handle(edit self, take event: conns.Event<ClientId>) {
  match take event {
    :accepted(socket, _) => @accept(take socket)
    :data(client, bytes) => {
      if edit @sessions.get(client) is some(session) { session.inbox.add(bytes) }
      @give_turn(client)
    }
    :read_closed(client) => {
      if edit @sessions.get(client) is some(session) { session.inbox.finish() }
      @give_turn(client)
    }
    :writable(client) => {
      @set_held(client, false)
      @give_turn(client)
    }
    :closed(client, _) => {
      // `conns` may report a reset straight after the data that came before it. To hang up then on
      // a client that's only waiting for its turn would drop the rest of its script. One that's
      // behind too would never be resumed, since no :writable can follow.
      if edit @sessions.get(client) is some(session)
          and session.is_deferred
          and not session.is_held {
        session.inbox.finish()
      } else {
        @hang_up(client)
      }
    }
  }

  @deliver()
}

fn Server.accept(edit self, take socket: net.Conn) {
  @accepted_count +%= 1  // An id only has to differ from those in use, which `add` checks.
  client = ClientId(@accepted_count)
  if not @connections.add(client, take socket) { return }
  @sessions[client] = Session { requests: RequestPacer.new() }
  @tell_room(client, :connect)
}

// Answers the client until it has to wait for something.
fn Server.give_turn(edit self, client: ClientId) {
  @work_left = max(@work_left, min_turn_work)

  // Any line can end the connection, and then the lines after it are dropped.
  while edit @sessions.get(client) is some(session) and not session.is_paused() {
    if @work_left == 0 { return @set_deferred(client, true) }
    input = session.inbox.next() else return
    @answer(client, input)
    @deliver()
  }
}

fn Server.answer(edit self, client: ClientId, input: Input) {
  match input {
    :line(line) => if Event.of_line(line) is some(event) { @tell_room(client, event) }
    :no_newline => @send(client, "error: your last line had no newline, so it was ignored")
    :too_long => {
      @send(client, "error: that line is too long")
      @hang_up(client)
    }
    :http => @hang_up(client)
    :end => {
      @tell_request(client)
      @hang_up(client)
    }
  }
}

fn Server.tell_room(edit self, client: ClientId, event: Event) {
  outputs = @room.handle(client, event, Clock.monotonic(), () => codec.hex(Random.bytes(16)))
  for output in take outputs { @undelivered.push_back(output) }
}

fn Server.deliver(edit self) {
  while @undelivered.pop_front() is some(output) {
    match output {
      :say(client, text) => @send(client, text)
      :request(client, text) => {
        if edit @sessions.get(client) is some(session) { session.requests.put(text) }
        @tell_request_if_due(client)
      }
      :hang_up(client) => @hang_up(client)
    }
  }
}

fn Server.tell_request_if_due(edit self, client: ClientId) {
  edit session = @sessions.get(client) else return
  if session.requests.take_if_due() is some(text) { @write(client, text) }
}

fn Server.tell_request(edit self, client: ClientId) {
  edit session = @sessions.get(client) else return
  if session.requests.take_now() is some(text) { @write(client, text) }
}

// A request is told before whatever came after it, even if that's sooner than it's due.
fn Server.send(edit self, client: ClientId, text: Str) {
  @tell_request(client)
  @write(client, text)
}

fn Server.write(edit self, client: ClientId, text: Str) {
  line = "{text}\n"
  @work_left = max(@work_left - line.size, 0)
  match @connections.send(client, line) {
    :queued => {}
    :closed => @discard(client, line)
    :full => {
      // Nothing is written between waits, so even a fast reader can get this far behind.
      @set_held(client, true)
      if @connections.send(client, line) is :full {
        Log.line("dropped a client that wasn't reading its replies")
        @connections.abort(client)
        @hang_up(client)
      }
    }
  }
}

// A script is carried out even if its sender has hung up. But such a client is never held, since no
// replies wait for it, so this is all that limits the work that it can leave behind.
fn Server.discard(edit self, client: ClientId, line: Str) {
  edit session = @sessions.get(client) else return
  if line.size > session.discard_allowance { return @hang_up(client) }
  session.discard_allowance -= line.size
}

// A held client's commands wait, and it has extra room for the replies and news that are still due.
fn Server.set_held(edit self, client: ClientId, is_held: Bool) {
  edit session = @sessions.get(client) else return
  session.is_held = is_held
  @connections.pause(client, session.is_paused())
  @connections.set_max_unsent(client, max_unread_replies * if is_held { 2 } else { 1 })
}

fn Server.set_deferred(edit self, client: ClientId, is_deferred: Bool) {
  edit session = @sessions.get(client) else return
  session.is_deferred = is_deferred
  @connections.pause(client, session.is_paused())
}

fn Server.hang_up(edit self, client: ClientId) {
  if @sessions.swap_remove(client) is none { return }
  @close(client)
  @tell_room(client, :disconnect)
}

// A connection stays open until its client has read everything, which a client can drag out.
fn Server.close(edit self, client: ClientId) {
  @connections.close(client)
  @closing.push(client)
  @closing.retain(each => @connections.has(each))
  if @closing.size > max_closing { @connections.abort(@closing.remove(0)) }
}

fn Server.say_goodbye(edit self) {
  for client in @sessions.keys() {
    @send(client, "* the server is shutting down")
    @connections.close(client)
  }

  while not @connections.is_empty() and not tasks.is_canceled() {
    @connections.wait()
    while @connections.next() is not none {}
  }
}
