// envelope --tests FILE --port PORT
//
// Answers a landing gear simulator's questions about tire forces, over UDP. It listens only on this
// machine: replies are larger than requests, so on an open network a forged sender's address could
// turn them on someone else.
import cli
import io
import net
import serving
import tasks
import ./envelope { Envelope }
import ./measurements
import ./protocol

const host: Host = "127.0.0.1"

// Interpolates between tire tests, and refuses to go beyond them.
data Options is cli.Cli {
  tests: cli.File,  // a CSV file with the columns test, load, angle and force
  port: net.Port,   // the UDP port to listen at, on 127.0.0.1
}

data Datagram { sender: net.Peer, bytes: List<u8> }

fn next_datagram(socket: net.Socket) -> tasks.Next<Datagram> {
  var bytes = List<u8>()
  match Udp.receive(socket, edit bytes, protocol.max_datagram_size) {
    :ok(_, sender) => :ok(Datagram { sender, bytes })
    :refused | :timed_out => :not_yet
    :closed | :canceled | :malformed => :done
  }
}

fn handle_datagram(socket: net.Socket, envelope: Envelope, datagram: Datagram) {
  reply = protocol.reply_to(envelope, datagram.bytes) else return

  // A reply that can't be sent is like one that's lost on the way, and the client asks again.
  _ = Udp.reply(socket, datagram.sender, reply)
}

// Returns true if it was canceled, and false if the socket failed.
fn serve(socket: net.Socket, envelope: Envelope) -> Bool {
  tasks.workers<Datagram>(
    limits: tasks.request_limits,
    () => next_datagram(socket),
    datagram => handle_datagram(socket, envelope, datagram),
  )
  tasks.is_canceled()
}

fn load_envelope(options: Options) -> Envelope {
  Envelope(measurements.parse(io.read_text(options.tests.path())))
}

// The exit code is 2 if the server can't start, and 1 if its socket fails later.
fn main() -> u8 {
  options = cli.read<Options>("envelope") catch e { return cli.report(e) }
  envelope = load_envelope(options) catch e { return io.report(2, "envelope: {e}") }
  _serving = serving.begin()
  socket = net.listen_udp(host, options.port) catch e { return io.report(2, "envelope: {e}") }
  Console.line("listening on 127.0.0.1:{options.port} with {envelope.tests.size} tests")

  was_told_to_stop =
    tasks.cancel_when(() => serve(socket, envelope), () => { _ = Signal.wait_for_term() })
  if was_told_to_stop { 0 } else { io.report(1, "envelope: the socket failed") }
}
