// Cuts the bytes that a client sends into lines, and picks out those that can't be commands.
import streams { LineReader }

const max_line_size = 1024  // in bytes, with its ending

// What a client has sent that hasn't been answered yet.
pub type Inbox {
  reader: LineReader = LineReader.new_fail_fast(max_line_size),
  bytes: List<u8> = [],
  has_ended: Bool = false,
}

pub type Input =
  | line(Text)
  | too_long
  | no_newline  // a last line, which may have been cut short
  | http        // A web page can make a browser post commands to this port.
  | end

pub fn Inbox.new() -> Inbox { Inbox {} }

pub fn Inbox.add(edit self, take bytes: List<u8>) { @bytes.append(bytes) }

// Notes that nothing more will arrive.
pub fn Inbox.finish(edit self) { @has_ended = true }

// Returns none if more has to arrive first.
pub fn Inbox.next(edit self) -> Input? {
  has_line = @reader.next_from_buffer(edit @bytes, ended: @has_ended) catch _ { return :too_long }
  if not has_line {
    return if @has_ended { :end } else { none }
  }

  line = @reader.line().utf8_lossy()
  if not @reader.line_with_ending().ends_with("\n") {
    return if line.is_blank() { :end } else { :no_newline }
  }

  if line.contains(" HTTP/") { :http } else { :line(line) }
}
