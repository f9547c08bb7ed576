// redirector --listen HOST:PORT --directory FILE
//
// A stateless SIP server on UDP, which tells phones where to try a call.
must only panic explicitly

import addr
import cli
import io
import net
import serving
import settings
import tasks
import ./destination { Destination }
import ./directory { Directory }
import ./directory_file
import ./redirector
import ./request
import ./via

// Replies are all that's ever sent.
claim never uses network except [Udp.listen, Udp.receive, send_reply]
claim never uses send_reply except [handle_datagram]

const max_datagram_size = 65_536
const reload_interval = 2s

data Options is cli.Cli {
  listen: net.Address,  // where phones send their requests
  directory: cli.File,  // the JSON file of names and rules
}

// A reload swaps in a whole new directory, so no call sees half of an edit.
shared port Office = Loaded { directory, replace_directory }

type Loaded { current: Frozen<Directory> }

fn Loaded.directory(self) -> Frozen<Directory> { @current }

fn Loaded.replace_directory(edit self, take directory: Frozen<Directory>) { @current = directory }

data Datagram { sender: net.Peer, bytes: List<u8> }

fn next_datagram(socket: net.Socket) -> tasks.Next<Datagram> {
  var bytes = List<u8>()
  match Udp.receive(socket, edit bytes, max_datagram_size) {
    :ok(_, sender) => :ok(Datagram { sender, bytes })
    :refused | :timed_out => :not_yet
    :closed | :canceled | :malformed => :done
  }
}

fn handle_datagram(socket: net.Socket, datagram: Datagram) {
  // What's sent is the answer to this datagram, for the current directory and time, and it goes to
  // the sender, once, at the port that the first Via chooses.
  claim send_reply.calls.size <= 1
  claim before send_reply(_, to, port, bytes) {
    to == datagram.sender
      and request.parse(datagram.bytes) is some(received)
      and received.value(:via) is some(first)
      and to.endpoint() is some(source)
      and port == via.reply_port(first, source)
      and last redirector.answer(_, _, _, _) returned some(response)
      and bytes == response.datagram()
  }

  claim before redirector.answer(directory, received, source, now) {
    request.parse(datagram.bytes) == received
      and datagram.sender.endpoint() == source
      and last Clock.now returned time
      and time == now
      and last Office.directory returned current
      and identical(directory, current)
  }

  claim if request.parse(datagram.bytes) returns some(_) { redirector.answer called }
  claim after redirector.answer(_, _, _, _) returned some(_) { send_reply called }

  // No request can change what anyone else is told.
  claim Office.replace_directory never called

  received = request.parse(datagram.bytes) else return
  source = datagram.sender.endpoint() else panic("a UDP sender has an address")
  response = redirector.answer(Office.directory(), received, source, Clock.now()) else return
  first_via = received.value(:via) else panic("only a request with a Via is answered")
  send_reply(socket, datagram.sender, via.reply_port(first_via, source), response.encode())
}

// A link-local address is followed by the number of its network interface.
spec fn is_host_of(host: [u8], sender: net.Peer) -> Bool {
  source = sender.endpoint() else return false
  zone = if sender.zone == 0 { "" } else { "%" + signed_decimal(sender.zone) }
  host == addr.text_of(source.address) + zone
}

fn send_reply(socket: net.Socket, sender: net.Peer, port: u16, reply: [u8]) {
  // It's sent once, to this port, and only to the sender's own IP address.
  claim never uses network except [Udp.reply, Udp.send]
  claim Udp.reply.calls.size + Udp.send.calls.size == 1
  claim before Udp.reply(_, to, bytes) {
    to == sender and sender.endpoint()?.port == port and bytes == reply
  }

  claim before Udp.send(_, host, to_port, bytes) {
    is_host_of(host, sender) and to_port.number() == port and bytes == reply
  }

  source = sender.endpoint() else panic("a UDP sender has an address")

  // On a server with several addresses, only `reply` uses the one that was called, as NAT needs.
  was_refused = if port == source.port {
    Udp.reply(socket, sender, reply) is :refused
  } else {
    host = if sender.zone == 0 { "{source.address}" } else { "{source.address}%{sender.zone}" }
    proof via.address_is_hex(source.address)  // So it can't be taken for a Unix socket's path.
    Udp.send(socket, net.any_host(host), net.Port(port), reply) is :refused
  }

  // There's no need to retry, since a phone that hears nothing sends its request again.
  if was_refused {
    Log.line("couldn't send a reply of {reply.size} bytes to {addr.Endpoint { ..source, port }}")
  }
}

// Gives each datagram a task of its own, so that a panic would lose only that reply. Returns true
// if it was canceled, and false if the socket failed.
fn serve(socket: net.Socket) -> Bool {
  tasks.workers<Datagram>(
    limits: tasks.request_limits,
    () => next_datagram(socket),
    datagram => handle_datagram(socket, datagram),
  )
  tasks.is_canceled()
}

// If an edit has a mistake, that's logged, and calls go on using the last good directory.
fn reload_on_change(path: Path, listening_at: Destination) {
  settings.on_reload(
    [path],
    reload_interval,
    _ => directory_file.load(path, listening_at),
    directory => Office.replace_directory(Frozen.of(directory)),
  )
}

// `--listen :5060` is short for `--listen 0.0.0.0:5060`.
fn destination_of(address: net.Address) -> Destination {
  host: Str = address.host
  Destination(if host.is_empty() { "0.0.0.0" } else { host }, u16(address.port.number()))
}

// The exit code is 2 for a bad option or directory, and 1 for any other failure.
fn main() -> u8 {
  Options { listen: address, directory: file } = cli.read<Options>("redirector")
  path = file.path()
  listening_at = destination_of(address)
  with Office = Loaded { current: Frozen.of(directory_file.load(path, listening_at)) } {
    _serving = serving.begin()
    socket = net.listen_udp(address.host, address.port)
    Console.line("listening on {address}")
    was_told_to_stop = tasks.cancel_when(
      () => serve(socket),
      () => {
        tasks.cancel_when(
          () => { _ = Signal.wait_for_term() },
          () => reload_on_change(path, listening_at),
        )
      },
    )
    if was_told_to_stop { 0 } else { io.report(1, "the socket failed") }
  }
}
