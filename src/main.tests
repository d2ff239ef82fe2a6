// These tests run the real main on a simulated network and clock. They're about connections, and
// session.tests is about what's said on one.
import tasks
import server/scenarios { checkpoint, send_sigterm, wait, write_bytes }

fn with_server(scenario: fn()) {
  scenarios.run(main, settings: ["--listen", "127.0.0.1:8090"], scenario)
}

// Sends text on the named connection, which stays open, and returns what arrives within a second.
fn send(connection: Str, text: Str) -> Text {
  write_bytes(connection, text, 1s).bytes().utf8_lossy()
}

fn receive(connection: Str) -> Text { send(connection, "") }

const c_to_d = "transpose C to D\n"
const now_in_d = "moving up 2 semitones\nkey D (F# C#)\n"

test "a line may arrive in pieces, and end with CR LF" with scenarios {
  with_server(() => {
    expect send("a", "transpose C") == ""
    expect send("a", " to D\r\n") == now_in_d
  })
}

test "a line that isn't a command closes the connection" with scenarios {
  with_server(() => {
    reply = write_bytes("a", "sing\n{c_to_d}", 1s)
    expect reply.bytes() == "error line 1: 'sing' isn't a command\n"
    expect reply.is_closed()
  })
}

test "a line may have 4096 bytes and no more" with scenarios {
  with_server(() => {
    expect send("a", "{"transpose C to D".pad_end(4096)}\n") == now_in_d
    reply = write_bytes("a", "{"#".repeat(4097)}\n", 1s)
    expect reply.bytes() == "error line 2: over 4096 bytes\n"
    expect reply.is_closed()
  })
}

test "a member may pause for ten minutes" with scenarios {
  with_server(() => {
    expect send("a", c_to_d) == now_in_d
    wait(9m)
    expect receive("a") == ""
    wait(1m)
    expect receive("a") == "error: nothing arrived for too long\n"
  })
}

test "a shutdown tells an idle client, and doesn't wait for it" with scenarios {
  with_server(() => {
    expect send("a", c_to_d) == now_in_d
    since = checkpoint()
    send_sigterm()
    expect since.exit_codes() == [0]
    expect checkpoint().at - since.at < 3000
    expect receive("a") == "error: the server is stopping\n"
  })
}

test "members who send at the same time each get their own piece back" with scenarios {
  with_server(() => {
    keys = ["D", "E", "F"]
    bars = simulate(only: [], () => tasks.map(keys, to => {
      _ = send(to, "transpose C to {to}\n")
      _ = send(to, "voice alto comfortable C4-D4 outer C4-E4\n")
      send(to, "alto: C4/1={to}\n")
    }))

    expect bars
      == ["bar 1 alto: D4/1=D |\n", "bar 1 alto: E4/1=E |\n", "bar 1 alto: !F4/1=F | too-high\n"]
  })
}
