// These tests run the real main on a simulated network and clock.
import server/scenarios { checkpoint, send_sigterm, udp_connect_to, write_bytes }

with scenarios

const table_text = """
  test,load,angle,force
  a,10,0,0
  b,20,0,50
  c,10,4,100
  """

fn with_server(scenario: fn()) {
  scenarios.run(
    main,
    settings: ["--tests", "tires.csv", "--port", "8090"],
    files: [("tires.csv", table_text)],
    scenario,
  )
}

// Sends one datagram from the named client, and returns the reply, which is empty if none comes.
fn send(client: Str, datagram: Str) -> Text {
  udp_connect_to(client, 8090)
  write_bytes(client, datagram, 1s).bytes().utf8_lossy()
}

test "a request is answered, and a stray datagram isn't" {
  with_server(() => {
    expect send("stranger", "hello\n") == ""
    expect send("simulator", "ask 1\n20 0\n30 0\n")
      == "answers 1\nmeasured 50 5 25 b a c\noutside\n"
  })
}

test "clients that ask at once each get their own answers" {
  with_server(() => {
    replies = simulate(only: [], () => {
      tasks.map_index(3, i => send("client-{i}", "ask {i}\n{"x\n".repeat(i)}"))
    })

    expect replies == ["answers 0\n", "answers 1\ninvalid\n", "answers 2\ninvalid\ninvalid\n"]
  })
}

test "the server stops when it's told to" {
  with_server(() => {
    since = checkpoint()
    send_sigterm()
    expect since.exit_codes() == [0]
  })
}
