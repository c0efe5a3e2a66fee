// Pairing Duel: two crew planners cover the same day's flights, in secret, over plain TCP lines.

// A panic would end the process, and lose both plans.
must not panic

import cli
import error
import net
import serving
import sockets { Sockets }
import ./duel
import ./room { Room }
import ./server
import ./timetable { DayNumber, day_count }

// What's proved of `Room.handle` covers the whole server, since nothing else opens or edits a plan.
claim never uses duel.Side.open except [Room.handle]
claim never uses duel.Duel.apply except [Room.handle]
claim never uses duel.Duel.vacate except [Room.handle]

// Serves a two-player crew pairing game. Players connect with a line client, such as nc.
data Options is cli.Cli {
  listen: net.Address,  // where planners connect, as HOST:PORT
  day: DayNumber?,      // the number of the first flight day, which is otherwise random
}

fn main() {
  Options { listen: address, day } = cli.read<Options>("pairing-duel")
  first_day = day else (1 + Random.below(day_count))
  _serving = serving.begin()
  socket = net.listen(address.host, address.port)
  bound = Sockets.local_address(socket)?.endpoint()
    else fail error.other("the listening socket has no address")
  _ = sockets.until_signal([:term, :int], 5s, () => {
    Console.line("listening on {address.line_with_port(bound.port)}")
    server.serve(socket.id(), Room.new(first_day))
  })
}
