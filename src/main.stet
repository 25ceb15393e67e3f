// target-speed --listen HOST:PORT --boat FILE
//
// A UDP server that tells a yacht's deck displays how fast she should be going. Each request is one
// datagram, and so is its reply. README.md describes them.
//
// CREW_TOKEN is the token for the instruments' samples and for reports about the sails. DATA is the
// folder that the reports are saved in.

import cli
import io
import net
import serving
import settings
import system
import tasks
import server/saved_state
import ./answer { Setup }
import ./boat { Name }
import ./boat_file
import ./command { CrewToken }
import ./feed { Feed, FeedState }
import ./locker
import ./state { database }
import ./unsaved { Unsaved, UnsavedSails }

// The saved state's rules can't see who asked for a change, so there's only one way to make one.
claim never uses saved_state.Database.change except [state.record]
claim never uses state.record except [answer.run]

// The same goes for the unsaved sails.
claim never uses Unsaved.add except [unsaved.save_or_remember]
claim never uses Unsaved.remove except [unsaved.save_or_remember]
claim never uses unsaved.save_or_remember except [answer.run]

// And for the instruments' samples.
claim never uses Feed.accept except [answer.run]

// Damage goes by name, so nothing is answered unless the boat has every sail on the saved list.
// `state.record` claims that no report can undo that.
claim before answer.answer(setup, _) {
  any state.saved_locker() returned saved { locker.names_only_sails_of(saved, setup.boat) }
}

// A longer datagram is dropped.
const max_request_size = 512

// This leaves room in a datagram for the rest of any report.
const max_token_size = 256

data Options is cli.Cli {
  listen: net.Address,  // where displays send their requests
  boat: cli.File,       // the sails and their performance tables, in JSON
}

data Datagram { sender: net.Peer, bytes: List<u8> }

fn next_datagram(socket: net.Socket) -> tasks.Next<Datagram> {
  var bytes = List<u8>()
  match Udp.receive(socket, edit bytes, max_request_size) {
    :ok(_, sender) => :ok(Datagram { sender, bytes })
    :refused | :timed_out => :not_yet
    :closed | :canceled | :malformed => :done
  }
}

fn handle_datagram(socket: net.Socket, setup: Setup, datagram: Datagram) {
  claim before Udp.reply(_, peer, bytes) {
    peer == datagram.sender
      and last answer.answer(setup, datagram.bytes) returned some(line)
      and bytes == line.bytes
  }

  reply = answer.answer(setup, datagram.bytes) else return

  // A reply that can't be sent is as good as lost, and the display will ask again.
  _ = Udp.reply(socket, datagram.sender, reply)
}

// Gives each datagram a task of its own. Returns true if it was canceled, and false if the socket
// failed.
fn serve(socket: net.Socket, setup: Setup) -> Bool {
  tasks.workers<Datagram>(
    limits: tasks.request_limits,
    () => next_datagram(socket),
    datagram => handle_datagram(socket, setup, datagram),
  )
  tasks.is_canceled()
}

// Returns false if the socket failed.
fn serve_until_stopped(address: net.Address, setup: Setup) -> Bool {
  socket = net.listen_udp(address.host, address.port)
  port = LocalPort.of_socket(socket) else panic("an open UDP socket has a port")
  Console.line("listening on {address.line_with_port(port)}")
  tasks.cancel_when(() => serve(socket, setup), () => { _ = Signal.wait_for_term() })
}

// A renamed sail can't be told from one that was thrown away, and would be back in the advice.
fn unknown_damage_message(names: [Name]) -> LogLine {
  listed = system.unquoted_line(names.join(", "))
  var message: LogLine = "the boat file lacks sails that are reported damaged: {listed}. "
  message.add("For each, put its name back, report it repaired, make the edit, ")
  message.add("and report it damaged under its new name if it's still torn")
  message
}

// A token that no request could carry is refused now, and not when the first sail tears.
fn crew_token() -> CrewToken {
  secret = settings.secret("CREW_TOKEN") else fail settings.invalid("CREW_TOKEN", "must be set")
  token = secret.expose()
  if token.size > max_token_size or not token.bytes.all(c => c is '!'..='~') {
    fail settings.invalid(
      "CREW_TOKEN",
      "must be at most {max_token_size} ASCII characters, with no spaces",
    )
  }

  if token.size < 16 {
    Log.line("warning: CREW_TOKEN is short enough to be guessed")
  }

  CrewToken(token)
}

fn main() -> u8 {
  system.private_file_modes()
  Options { listen: address, boat: file } = cli.read<Options>("target-speed") catch e {
    return cli.report(e)
  }

  boat = boat_file.load(file.path()) catch e { return io.report(2, "target-speed: {e}") }
  Log.line("the boat has {boat.sails.size} sails, in {boat.combinations.size} combinations")
  setup = Setup { boat, token: crew_token() }
  _serving = serving.begin()
  with saved_state.Store = database.open(), Unsaved = UnsavedSails {}, Feed = FeedState() {
    unknown = state.saved_locker().unknown_damage(setup.boat)
    if not unknown.is_empty() {
      return io.report(2, "target-speed: {unknown_damage_message(unknown)}")
    }

    was_told_to_stop = database.upkeep().run(() => serve_until_stopped(address, setup))
    if was_told_to_stop { 0 } else { io.report(1, "target-speed: the socket failed") }
  }
}
