// A scene runs the real main on a simulated network and clock. This file has the helpers for all of
// them, and the scenes about the socket. The rest are in scenes/, by subject.
import server/scenarios { checkpoint, send_sigterm, udp_connect_to, write_bytes }
import ./scenes/tables { small_table }

with scenarios

pub fn spans(load: Str, angle: Str) -> Text { "--max-load-span {load} --max-angle-span {angle}" }

pub fn steps(load: Str, angle: Str) -> Text { "--load-step {load} --angle-step {angle}" }

pub fn arguments_with(flags: [Text]) -> Text { "--tests tires.csv --port 8090 {flags.join(" ")}" }

pub fn with_server(contents: [u8], flags: [Text], scenario: fn()) {
  arguments = arguments_with(flags)
  scenarios.run(
    main,
    settings: arguments.words().list(),
    files: [("tires.csv", contents)],
    scenario,
  )
}

fn with_small_server(scenario: fn()) { with_server(small_table, [spans("15", "6")], scenario) }

// The file is there, but the scene has to start any server itself.
pub fn without_server(contents: [u8], scenario: fn()) {
  scenarios.run(main, autostart: false, files: [("tires.csv", contents)], scenario)
}

// Sends one datagram from the named client, and returns the reply, which is empty if none comes.
pub fn send(client: Str, datagram: Str) -> Text {
  udp_connect_to(client, 8090)
  write_bytes(client, datagram, 1s).bytes().utf8_lossy()
}

test "a request is answered, and a stray datagram isn't" {
  with_small_server(() => {
    expect send("stranger", "hello\n") == ""
    expect send("simulator", "ask 1\n20 0\n30 0\n")
      == "answers 1\nmeasured 50 5 25 b a c\noutside 20 0\n"
  })
}

test "a full batch of long answers arrives whole" {
  names = ["a", "b", "c"].map(letter => letter.repeat(32))
  long_table = """
    test,load,angle,force
    {names[0]},-99999999,-359,-99999999.999992
    {names[1]},99999999,-359,-99999999.999999
    {names[2]},0,359,-99999999.999998
    """

  tag = "t".repeat(64)
  line = "measured -99999999.999992 -3.50000004e-14 -3.48189415e-09 {names.join(" ")}\n"
  with_server(long_table, [spans("200000000", "720")], () => {
    expect send("simulator", "ask {tag}\n{"-99999999 -359\n".repeat(256)}")
      == "answers {tag}\n{line.repeat(256)}"
  })
}

test "clients that ask at once each get their own answers" {
  with_small_server(() => {
    replies = simulate(only: [], () => {
      tasks.map_index(3, i => send("client-{i}", "ask {i}\n{"x\n".repeat(i)}"))
    })

    expect replies == ["answers 0\n", "answers 1\ninvalid\n", "answers 2\ninvalid\ninvalid\n"]
  })
}

test "a reply that the system refuses is logged, and the next request is answered" {
  with_small_server(() => {
    since = checkpoint()
    Udp.reply.answer_next(:refused)
    expect send("simulator", "ask 1\n") == ""
    expect send("simulator", "ask 2\n") == "answers 2\n"
    expect since.log_lines() is [line]
      and line.starts_with("couldn't send a reply to 127.0.0.1:")
      and line.ends_with(": refused")
  })
}

test "however replies fail, each client is either answered or has one line in the log" {
  with_small_server(() => {
    since = checkpoint()
    Udp.reply.answer_next(each(:refused, :closed, :timed_out, :canceled, :malformed))
    Udp.reply.answer_next(:refused)
    replies = simulate(only: [], () => tasks.map_index(4, i => send("client-{i}", "ask x\n")))
    expect replies.sorted() == ["", "", "answers x\n", "answers x\n"]
    expect since.log_lines().map(line => line.contains("couldn't send a reply")) == [true, true]
  })
}

test "the server stops when it's told to" {
  with_small_server(() => {
    since = checkpoint()
    send_sigterm()
    expect since.exit_codes() == [0]
  })
}
