// Pairing Duel: two crew planners cover the same day's flights, in secret, over plain TCP lines.

// A panic would end the process, and lose both plans.
must not panic

import cli
import error
import io
import net
import serving
import sockets { Sockets }
import server/config
import ./duel
import ./room { Room }
import ./schedule { Schedule }
import ./schedule_file { Days }
import ./server
import ./timetable { DayNumber, day_count }

// What's proved of `Room.handle` covers the whole server, since nothing else opens or edits a plan.
claim never uses duel.Side.open except [Room.handle]
claim never uses duel.Duel.apply except [Room.handle]
claim never uses duel.Duel.vacate except [Room.handle]

// Serves a two-player crew pairing game. Players connect with a line client, such as nc.
data Options is cli.Cli {
  listen: net.Address,  // where planners connect, as HOST:PORT
  schedule: cli.File?,  // your own flights, bases and limits, in place of made-up days
  day: DayNumber?,      // the first flight day, which is otherwise random, or a schedule's day 1
}

fn main() {
  Options { listen: address, schedule: file, day } = cli.read<Options>("pairing-duel")
  schedule: Schedule = if file is some(given) { :own(read_schedule(given)) } else { :made_up }
  first_day = day else if file is none { 1 + Random.below(day_count) } else { 1 }
  if file is some(given) and first_day > schedule.day_count() {
    fail refusal(
      "{given}: there is no day {first_day}, since the last is day {schedule.day_count()}"
    )
  }

  _serving = serving.begin()
  socket = net.listen(address.host, address.port)
  bound = Sockets.local_address(socket)?.endpoint()
    else fail error.other("the listening socket has no address")
  _ = sockets.until_signal([:term, :int], 5s, () => {
    Console.line("listening on {address.line_with_port(bound.port)}")
    server.serve(socket.id(), Room.new(schedule, first_day))
  })
}

fn read_schedule(file: cli.File) -> Days {
  bytes = io.read(file.path(), schedule_file.max_bytes) catch e {
    if e.reason is :too_large { fail refusal("{file}: a schedule can be 2 MiB at most") }
    fail refusal("{e}")
  }

  // Only a comment can hold more than ASCII, so its encoding doesn't matter.
  schedule_file.parse(bytes.utf8_lossy()) catch mistake {
    number = mistake.line_number else fail refusal("{file}: {mistake.problem}")
    fail refusal("{file}, line {number}: {mistake.problem}")
  }
}

fn refusal(take message: LogLine) -> error.Error { config.exit_error(2, message) }
