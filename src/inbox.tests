fn inbox_of(text: Str) -> Inbox {
  var inbox = Inbox.new()
  inbox.add(copy text.bytes)
  inbox
}

test "a line is given once all of it has arrived" {
  var inbox = inbox_of("help\r\npl")
  expect inbox.next() == :line("help")
  expect inbox.next() is none
  inbox.add(copy "an\n".bytes)
  inbox.finish()
  expect inbox.next() == :line("plan")
  expect inbox.next() == :end
}

fn first_input(whole_text: Str) -> Input? {
  var inbox = inbox_of(whole_text)
  inbox.finish()
  inbox.next()
}

test first_input {
  ""                 => :end
  " \t"              => :end
  "commit"           => :no_newline
  "GET / HTTP/1.1"   => :no_newline
  "GET / HTTP/1.1\n" => :http
}

test "a line can have 1,024 bytes, with its ending" {
  longest = "x".repeat(1023)
  expect first_input("{longest}\n") == :line(longest)
  expect first_input("{longest}x\n") == :too_long
}
