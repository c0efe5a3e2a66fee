// The event loop. It owns every socket, passes whole lines to the room, and sends what the room
// says.
import codec
import conns { Conns }
import net
import streams { LineReader }
import tasks
import ./lobby { ClientId, Output, max_visitors }
import ./room { Event, Room }

const max_line_size = 1024
const max_closing = 64
const goodbye_timeout = 2s

const limits = conns.Limits {
  max_unsent_bytes: 1 << 20,
  // Both planners, the visitors and the closing connections always leave room for a new client.
  max_connections: 2 + max_visitors + max_closing + 1,
  idle_timeout: 1h,  // A planner may think for a long time.
  write_timeout: 30s,
}

type Server {
  room: Room,
  connections: Conns<ClientId> = Conns.new(limits),
  // A client has a reader for exactly as long as the room knows it.
  readers: Map<ClientId, LineReader> = Map(),
  // Connections that the room is done with, but that may still be reading its last words, oldest
  // first.
  closing: List<ClientId> = [],
  undelivered: Deque<Output> = Deque(),
  accepted_count: Int = 0,
}
  claim @room.is_idle()

// Serves the room on a listening socket until the task is canceled.
pub fn serve(listener: net.ConnId, take room: Room) {
  proved require room.is_idle()

  var server = Server { room }
  while not tasks.is_canceled() {
    server.connections.wait_and_accept([listener])
    while server.connections.next() is some(event) { server.handle(take event) }
  }

  tasks.uncanceled(goodbye_timeout, () => server.say_goodbye())
}

fn Server.handle(edit self, take event: conns.Event<ClientId>) {
  match take event {
    :accepted(socket, _) => @accept(take socket)
    :data(client, bytes) => @read(client, bytes)
    :read_closed(client) | :closed(client, _) => @hang_up(client)
    :writable(_) => {}  // A client whose buffer fills is dropped, so nothing waits for this.
  }

  @deliver()
}

fn Server.accept(edit self, take socket: net.Conn) {
  @accepted_count +%= 1  // An id only has to differ from those in use, which `add` checks.
  client = ClientId(@accepted_count)
  if not @connections.add(client, take socket) { return }
  @readers[client] = LineReader.new_fail_fast(max_line_size)
  @tell_room(client, :connect)
}

fn Server.read(edit self, client: ClientId, take bytes: List<u8>) {
  // Any line can end the connection, and then the lines after it are dropped.
  while edit @readers.get(client) is some(reader) {
    has_line = reader.next_from_buffer(edit bytes, ended: false) catch _ {
      _ = @connections.send(client, "error: that line is too long\n")
      return @hang_up(client)
    }

    if not has_line { return }
    line = reader.line().utf8_lossy()

    // A web page can make a browser post commands to this port.
    if line.contains(" HTTP/") { return @hang_up(client) }
    if Event.of_line(line) is some(event) { @tell_room(client, event) }
    @deliver()
  }
}

fn Server.tell_room(edit self, client: ClientId, event: Event) {
  outputs = @room.handle(client, event, Clock.monotonic(), () => codec.hex(Random.bytes(16)))
  for output in take outputs { @undelivered.push_back(output) }
}

fn Server.deliver(edit self) {
  while @undelivered.pop_front() is some(output) {
    match output {
      :say(client, text) => @send(client, text)
      :hang_up(client) => @hang_up(client)
    }
  }
}

fn Server.send(edit self, client: ClientId, text: Str) {
  if @connections.send(client, "{text}\n") is :full {
    Log.line("dropped a client that wasn't reading its replies")
    @connections.abort(client)
    @hang_up(client)
  }
}

fn Server.hang_up(edit self, client: ClientId) {
  if @readers.swap_remove(client) is none { return }
  @close(client)
  @tell_room(client, :disconnect)
}

// A connection stays open until its client has read everything, which a client can drag out.
fn Server.close(edit self, client: ClientId) {
  @connections.close(client)
  @closing.push(client)
  @closing.retain(each => @connections.has(each))
  if @closing.size > max_closing { @connections.abort(@closing.remove(0)) }
}

fn Server.say_goodbye(edit self) {
  for client in @readers.keys() {
    @send(client, "* the server is shutting down")
    @connections.close(client)
  }

  while not @connections.is_empty() and not tasks.is_canceled() {
    @connections.wait()
    while @connections.next() is not none {}
  }
}
