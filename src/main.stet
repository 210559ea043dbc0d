// headlines --listen HOST:PORT --style FILE
//
// A UDP server that fits Devanagari headlines into the space that's available. Each request is one
// datagram, and so is its reply. It keeps nothing between requests, so a client that hears nothing
// can just ask again.

import cli
import cores
import io
import net
import serving
import settings
import tasks
import ./protocol
import ./style { Style }

// No UDP datagram is larger, so one that's over the protocol's limit can be told so.
const max_datagram_size = 65_535

// Further datagrams wait in the system's buffer, which drops them when it's full.
const max_requests_at_once = 64

data Options is cli.Cli {
  listen: net.Address,  // where clients send their requests
  style: cli.File,      // the house style, in JSON
}

data Datagram { sender: net.Peer, bytes: List<u8> }

fn next_datagram(socket: net.Socket) -> tasks.Next<Datagram> {
  var bytes = List<u8>()
  match Udp.receive(socket, edit bytes, max_datagram_size) {
    :ok(_, sender) => :ok(Datagram { sender, bytes })
    :refused | :timed_out => :not_yet
    :closed | :canceled | :malformed => :done
  }
}

// Works on a helper thread, so that a hard headline doesn't hold up the others. If a bug stops the
// work, the editor is told, since asking again would only meet the same bug.
fn reply_or_apologize(request: [u8], work: pure fn() -> Text?) -> Text? {
  reply = tasks.isolated(() => cores.compute(() => work())) catch tasks.StopReport(_) {
    return protocol.apology(request)
  }

  try reply
}

fn answer(socket: net.Socket, house: Style, datagram: Datagram) {
  claim before Udp.reply(_, _, sent) { sent.size <= 3 * datagram.bytes.size + 128 }

  request = datagram.bytes
  reply = reply_or_apologize(request, () => protocol.answer(house, request)) else return

  // A reply that can't be sent is like one that's lost: the client asks again.
  _ = Udp.reply(socket, datagram.sender, reply)
}

// Gives each datagram a task of its own. Returns true if it was canceled, and false if the socket
// failed.
fn serve(socket: net.Socket, house: Style) -> Bool {
  tasks.workers<Datagram>(
    max_tasks: max_requests_at_once,
    limits: tasks.request_limits,
    () => next_datagram(socket),
    datagram => answer(socket, house, datagram),
  )
  tasks.is_canceled()
}

fn read_style(path: Path) -> Style {
  file = settings.json_file<style.File>(path) catch invalid {
    // That failure never names a map's key, and the operator has to be told which stem is wrong.
    source = io.read(path) catch _ { fail invalid }
    if style.json_mistake_in_stems(source) is some(mistake) { fail mistake }
    fail invalid
  }

  Style(file)
}

fn main() -> u8 {
  Options { listen, style: style_file } = cli.read<Options>("headlines") catch e {
    return cli.report(e)
  }

  house = read_style(style_file.path()) catch style.Mistake(mistake) {
    return io.report(2, "headlines: {style_file}: {mistake.message}")
  }

  _serving = serving.begin()
  socket = net.listen_udp(listen.host, listen.port)
  Console.line("listening on {listen}")
  was_told_to_stop =
    tasks.cancel_when(() => serve(socket, house), () => { _ = Signal.wait_for_term() })
  if was_told_to_stop { 0 } else { io.report(1, "headlines: the socket failed") }
}
