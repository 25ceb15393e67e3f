// target-speed --listen HOST:PORT --boat FILE
//
// A UDP server that tells a yacht's deck displays how fast she should be going. Each request is one
// datagram, and so is its reply. README.md describes them.

import cli
import io
import net
import serving
import tasks
import ./answer
import ./boat { Boat }
import ./boat_file

// A longer datagram is dropped.
const max_request_size = 512

data Options is cli.Cli {
  listen: net.Address,  // where displays send their requests
  boat: cli.File,       // the sails and their performance tables, in JSON
}

data Datagram { sender: net.Peer, bytes: List<u8> }

fn next_datagram(socket: net.Socket) -> tasks.Next<Datagram> {
  var bytes = List<u8>()
  match Udp.receive(socket, edit bytes, max_request_size) {
    :ok(_, sender) => :ok(Datagram { sender, bytes })
    :refused | :timed_out => :not_yet
    :closed | :canceled | :malformed => :done
  }
}

fn handle_datagram(socket: net.Socket, boat: Boat, datagram: Datagram) {
  reply = answer.answer(boat, datagram.bytes) else return

  // A reply that can't be sent is as good as lost, and the display will ask again.
  _ = Udp.reply(socket, datagram.sender, reply)
}

// Gives each datagram a task of its own. Returns true if it was canceled, and false if the socket
// failed.
fn serve(socket: net.Socket, boat: Boat) -> Bool {
  tasks.workers<Datagram>(
    limits: tasks.request_limits,
    () => next_datagram(socket),
    datagram => handle_datagram(socket, boat, datagram),
  )
  tasks.is_canceled()
}

fn main() -> u8 {
  Options { listen: address, boat: file } = cli.read<Options>("target-speed") catch e {
    return cli.report(e)
  }

  boat = boat_file.load(file.path()) catch e { return io.report(2, "target-speed: {e}") }
  Log.line("the boat has {boat.sails.size} sails, in {boat.combinations.size} combinations")
  _serving = serving.begin()
  socket = net.listen_udp(address.host, address.port)
  port = LocalPort.of_socket(socket) else panic("an open UDP socket has a port")
  Console.line("listening on {address.line_with_port(port)}")
  was_told_to_stop =
    tasks.cancel_when(() => serve(socket, boat), () => { _ = Signal.wait_for_term() })
  if was_told_to_stop { 0 } else { io.report(1, "target-speed: the socket failed") }
}
