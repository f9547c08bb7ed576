// redirector --listen HOST:PORT --directory FILE
//
// A stateless SIP server on UDP, which tells phones where to try a call.

import cli
import io
import net
import serving
import tasks
import ./directory { Directory }
import ./directory_file
import ./redirector
import ./request

const max_datagram_size = 65_536

data Options is cli.Cli {
  listen: net.Address,  // where phones send their requests
  directory: cli.File,  // the JSON file of names and rules
}

data Datagram { sender: net.Peer, bytes: List<u8> }

fn next_datagram(socket: net.Socket) -> tasks.Next<Datagram> {
  var bytes = List<u8>()
  match Udp.receive(socket, edit bytes, max_datagram_size) {
    :ok(_, sender) => :ok(Datagram { sender, bytes })
    :refused | :timed_out => :not_yet
    :closed | :canceled | :malformed => :done
  }
}

fn handle_datagram(socket: net.Socket, directory: Directory, datagram: Datagram) {
  received = request.parse(datagram.bytes) else return
  source = datagram.sender.endpoint() else panic("a UDP sender has an address")
  response = redirector.answer(directory, received, source, Clock.now()) else return
  reply = response.encode()

  // There's no need to retry, since a phone that hears nothing sends its request again.
  if Udp.reply(socket, datagram.sender, reply) is :refused {
    Log.line("couldn't send a reply of {reply.size} bytes to {source}")
  }
}

// Gives each datagram a task of its own, so that a panic would lose only that reply. Returns true
// if it was canceled, and false if the socket failed.
fn serve(socket: net.Socket, directory: Directory) -> Bool {
  tasks.workers<Datagram>(
    limits: tasks.request_limits,
    () => next_datagram(socket),
    datagram => handle_datagram(socket, directory, datagram),
  )
  tasks.is_canceled()
}

// The exit code is 2 for a bad option or directory, and 1 for any other failure.
fn main() -> u8 {
  Options { listen: address, directory: file } = cli.read<Options>("redirector")
  directory = directory_file.load(file.path())
  _serving = serving.begin()
  socket = net.listen_udp(address.host, address.port)
  Console.line("listening on {address}")
  was_told_to_stop =
    tasks.cancel_when(() => serve(socket, directory), () => { _ = Signal.wait_for_term() })
  if was_told_to_stop { 0 } else { io.report(1, "the socket failed") }
}
