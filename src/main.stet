// headlines --listen HOST:PORT
//
// A UDP server that fits Devanagari headlines into the space that's available. Each request is one
// datagram, and so is its reply. It keeps nothing between requests, so a client that hears nothing
// can just ask again.

import cli
import io
import net
import serving
import tasks
import ./protocol

// No UDP datagram is larger, so one that's over the protocol's limit can be told so.
const max_datagram_size = 65_535

data Options is cli.Cli {
  listen: net.Address,  // where clients send their requests
}

data Datagram { sender: net.Peer, bytes: List<u8> }

fn next_datagram(socket: net.Socket) -> tasks.Next<Datagram> {
  var bytes = List<u8>()
  match Udp.receive(socket, edit bytes, max_datagram_size) {
    :ok(_, sender) => :ok(Datagram { sender, bytes })
    :refused | :timed_out => :not_yet
    :closed | :canceled | :malformed => :done
  }
}

fn answer(socket: net.Socket, datagram: Datagram) {
  reply = protocol.answer(datagram.bytes) else return

  // A reply that can't be sent is like one that's lost: the client asks again.
  _ = Udp.reply(socket, datagram.sender, reply)
}

// Gives each datagram a task of its own. Returns true if it was canceled, and false if the socket
// failed.
fn serve(socket: net.Socket) -> Bool {
  tasks.workers<Datagram>(
    limits: tasks.request_limits,
    () => next_datagram(socket),
    datagram => answer(socket, datagram),
  )
  tasks.is_canceled()
}

fn main() -> u8 {
  Options { listen } = cli.read<Options>("headlines") catch e { return cli.report(e) }
  _serving = serving.begin()
  socket = net.listen_udp(listen.host, listen.port)
  Console.line("listening on {listen}")
  was_told_to_stop = tasks.cancel_when(() => serve(socket), () => { _ = Signal.wait_for_term() })
  if was_told_to_stop { 0 } else { io.report(1, "headlines: the socket failed") }
}
