// envelope --tests FILE --port PORT --max-load-span LOAD --max-angle-span ANGLE
//   [--load-step LOAD --angle-step ANGLE] [--mirror]
//
// Answers a landing gear simulator's questions about tire forces, over UDP. It listens only on this
// machine: replies are larger than requests, so on an open network a forged sender's address could
// turn them on someone else.
import cli
import io
import net
import serving
import tasks
import ./envelope { Envelope }
import ./gaps { Limits }
import ./measurements
import ./plane { Quantity }
import ./pool { Steps }
import ./protocol
import ./spelling { quantity }

const host: Host = "127.0.0.1"

type Positive = Quantity where it > 0

// Interpolates between tire tests, and refuses to go beyond them.
data Options is cli.Cli {
  tests: cli.File,           // a CSV file with the columns test, load, angle and force
  port: net.Port,            // the UDP port on 127.0.0.1, or 0 for any free one
  max_load_span: Positive,   // a triangle whose loads differ by more than this is a gap
  max_angle_span: Positive,  // a triangle whose angles differ by more than this is a gap
  load_step: Positive?,      // pool the tests whose loads round to one multiple of this
  angle_step: Positive?,     // and whose angles round to one multiple of this
  mirror: Bool,              // also answer at negative angles, taking the tire to be symmetric
}

data MissingStep { flag: Literal }

MissingStep is Shown {
  fn text(self) -> LogLine { "pooling needs {@flag} too" }
}

// As a `where` on Options, this check would hide from `stet needs` that only --port is listened on.
fn Options.steps(self) -> Steps? {
  match (@load_step, @angle_step) {
    (some(load), some(angle)) => Steps { load: load.units, angle: angle.units }
    (some(_), none) => fail MissingStep { flag: "--angle-step" }
    (none, some(_)) => fail MissingStep { flag: "--load-step" }
    (none, none) => none
  }
}

// Only what arrives is answered, from the table that was loaded, and nothing else is sent.
claim before handle_datagram(_, envelope, datagram) {
  (any load_envelope(_) returned loaded { identical(loaded, envelope) })
    and any next_datagram(_) returned :ok(received) { received == datagram }
}

// The limits that it answers by are the two on the command line, so neither is ever guessed.
claim before handle_datagram(_, envelope, _) {
  any cli.read<Options>(_) returned given {
    given.max_load_span.units == envelope.limits.load
      and given.max_angle_span.units == envelope.limits.angle
  }
}

// So are the steps that it pools by, and without them it has no pools.
claim before handle_datagram(_, envelope, _) {
  any cli.read<Options>(_) returned given { is_pooled_as_asked(envelope, given) }
}

// It mirrors just if it was asked to.
claim before handle_datagram(_, envelope, _) {
  any cli.read<Options>(_) returned given { given.mirror == envelope.may_mirror }
}

spec fn is_pooled_as_asked(envelope: Envelope, options: Options) -> Bool {
  pooling = envelope.pooling else return options.load_step is none and options.angle_step is none
  options.load_step?.units == pooling.steps.load
    and options.angle_step?.units == pooling.steps.angle
}

claim never uses Udp.reply except [handle_datagram]
claim never uses Udp.send

data Datagram { sender: net.Peer, bytes: List<u8> }

fn next_datagram(socket: net.Socket) -> tasks.Next<Datagram> {
  // Whatever arrives is passed on as it came. A datagram over `most` would be dropped unseen.
  claim before Udp.receive(_, _, most) { most >= 65_507 }
  claim Udp.receive.calls.size == 1
  claim every Udp.receive(_, bytes, _) returned received {
    if received is :ok(_, sender) {
      result is :ok(datagram) and datagram.sender == sender and datagram.bytes == bytes
    }
  }

  var bytes = List<u8>()
  match Udp.receive(socket, edit bytes, protocol.max_datagram_size) {
    :ok(_, sender) => :ok(Datagram { sender, bytes })
    :refused | :timed_out => :not_yet
    :closed | :canceled | :malformed => :done
  }
}

fn handle_datagram(socket: net.Socket, envelope: Envelope, datagram: Datagram) {
  // Its sender gets just what `reply_to` says, once, and that fits in a datagram.
  claim any protocol.reply_to(used, asked) returned _ {
    identical(used, envelope) and asked == datagram.bytes
  }

  claim protocol.reply_to.calls.size == 1 and Udp.reply.calls.size <= 1
  claim after protocol.reply_to returned some(_) { Udp.reply called }
  claim before Udp.reply(_, to, bytes) {
    to == datagram.sender
      and bytes.size <= 65_507
      and last protocol.reply_to returned some(reply)
      and bytes == reply.bytes
  }

  // Unless the system says that it sent the reply, one line is logged. Nothing else is.
  claim after Udp.reply returned outcome { outcome is :sent or Log.line called }
  claim before Log.line(_) { last Udp.reply returned outcome and outcome is not :sent }
  claim Log.line.calls.size <= 1

  reply = protocol.reply_to(envelope, datagram.bytes) else return
  outcome = Udp.reply(socket, datagram.sender, reply)
  if outcome is not :sent {
    client = datagram.sender.endpoint() else panic("a UDP sender has an address")
    Log.line("couldn't send a reply to {client}: {outcome.name}")
  }
}

// Returns true if it was canceled, and false if the socket failed.
fn serve(socket: net.Socket, envelope: Envelope) -> Bool {
  tasks.workers<Datagram>(
    limits: tasks.request_limits,
    () => next_datagram(socket),
    datagram => {
      claim handle_datagram(datagram: datagram) called and handle_datagram.calls.size == 1

      handle_datagram(socket, envelope, datagram)
    },
  )
  tasks.is_canceled()
}

fn load_envelope(options: Options) -> Envelope {
  claim if succeeds {
    any measurements.parse(_, _) returned rows { result.rows == rows }
  }

  claim before measurements.parse(text, _) {
    last io.read returned contents and contents.utf8_lossy() == text
  }

  claim if succeeds { result.limits.load == options.max_load_span.units }
  claim if succeeds { result.limits.angle == options.max_angle_span.units }
  claim if succeeds { is_pooled_as_asked(result, options) }
  claim if succeeds { result.may_mirror == options.mirror }
  claim if succeeds and result.pooling is none { result.rows.all_distinct(row => row.point) }

  steps = options.steps()

  // The columns that are used have to be ASCII, so the encoding of the others doesn't matter.
  text = io.read(options.tests.path()).utf8_lossy()
  rows = measurements.parse(text, may_repeat_points: steps is not none)
  limits = Limits { load: options.max_load_span.units, angle: options.max_angle_span.units }
  Envelope(rows, limits, steps, may_mirror: options.mirror)
}

// A damaged file may load, and then only the count of tests shows it.
fn log_summary(envelope: Envelope) {
  (kept, gaps) = (envelope.surface.kept_count, envelope.surface.dropped_count)
  Log.line("tests: {envelope.row_count}, triangles: {kept}, gaps: {gaps}")
  load = quantity(envelope.limits.load)
  angle = quantity(envelope.limits.angle)
  Log.line("a gap spans more than {load} in load or {angle} in angle")
  if envelope.pooling is some(pooling) {
    Log.line("pools: {pooling.pools.size}, usable triangles: {pooling.usable_count()}")
  }
}

// The exit code is 2 if the server can't start, and 1 if its socket fails later.
fn main() -> u8 {
  options = cli.read<Options>("envelope") catch e { return cli.report(e) }
  envelope = load_envelope(options) catch e { return io.report(2, "envelope: {e}") }
  _serving = serving.begin()
  socket = net.listen_udp(host, options.port) catch e { return io.report(2, "envelope: {e}") }
  log_summary(envelope)
  bound_port = LocalPort.of_socket(socket) else panic("a listening socket has a port")
  Console.line("listening on 127.0.0.1:{bound_port}")

  was_told_to_stop =
    tasks.cancel_when(() => serve(socket, envelope), () => { _ = Signal.wait_for_term() })
  if was_told_to_stop { 0 } else { io.report(1, "envelope: the socket failed") }
}
