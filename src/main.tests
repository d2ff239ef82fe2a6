// These tests run the real main on a simulated network and clock. They're about connections, and
// those in protocol/ are about what's said on one.
import tasks
import server/scenarios { checkpoint, close, send_sigterm, wait, write_bytes }
import ./session { Session }

fn with_server(scenario: fn()) {
  scenarios.run(main, settings: ["--listen", "127.0.0.1:8090"], scenario)
}

// Sends text on the named connection, which stays open, and returns what arrives within a second.
fn send(connection: Str, text: Str) -> Text {
  write_bytes(connection, text, 1s).bytes().utf8_lossy()
}

fn receive(connection: Str) -> Text { send(connection, "") }

const c_to_d = "transpose C to D\n"
const now_in_d = "moving up 2 semitones\nkey D (F# C#)\n"

test "a line may arrive in pieces, and end with CR LF" with scenarios {
  with_server(() => {
    expect send("a", "transpose C") == ""
    expect send("a", " to D\r\n") == now_in_d
  })
}

test "a line that isn't a command closes the connection" with scenarios {
  with_server(() => {
    reply = write_bytes("a", "sing\n{c_to_d}", 1s)
    expect reply.bytes() == "error line 1: 'sing' isn't a command\n"
    expect reply.is_closed()
  })
}

test "a line may have 4096 bytes and no more" with scenarios {
  with_server(() => {
    expect send("a", "{"transpose C to D".pad_end(4096)}\n") == now_in_d
    reply = write_bytes("a", "{"#".repeat(4097)}\n", 1s)
    expect reply.bytes() == "error line 2: over 4096 bytes\n"
    expect reply.is_closed()
  })
}

test "even a comment or a blank line may close the connection" with scenarios {
  (line, answer) = each(
    (concat(["# x HTTP/1.1"]), ""),
    (concat(["# ", [0xd5], "htu"]), "error line 1: the line isn't UTF-8\n"),
    (concat(["\u{a0}".repeat(2048), " "]), "error line 1: over 4096 bytes\n"),
  )
  with_server(() => {
    reply = write_bytes("a", concat([line, "\n"]), 1s)
    expect reply.bytes() == answer
    expect reply.is_closed()
  })
}

test "a member may pause for ten minutes" with scenarios {
  with_server(() => {
    expect send("a", c_to_d) == now_in_d
    wait(9m)
    expect receive("a") == ""
    wait(1m)
    expect receive("a") == "error: nothing arrived for too long\n"
  })
}

test "a member may pause for a minute within a line" with scenarios {
  with_server(() => {
    expect send("a", "transpose C") == ""
    wait(55s)
    expect send("a", " to D\nend") == now_in_d
    wait(55s)
    expect receive("a") == ""
    wait(10s)
    expect receive("a") == "error: nothing arrived for too long\n"
  })
}

test "a shutdown tells an idle client, and doesn't wait for it" with scenarios {
  with_server(() => {
    expect send("a", c_to_d) == now_in_d
    since = checkpoint()
    send_sigterm()
    expect since.exit_codes() == [0]
    expect checkpoint().at - since.at < 3000
    expect receive("a") == "error: the server is stopping\n"
  })
}

test "members who send at the same time each get their own piece back" with scenarios {
  with_server(() => {
    keys = ["D", "E", "F"]
    bars = simulate(only: [], () => tasks.map(keys, to => {
      _ = send(to, "transpose C to {to}\n")
      _ = send(to, "voice alto comfortable C4-D4 outer C4-E4\n")
      send(to, "alto: C4/1={to}\n")
    }))

    expect bars
      == ["bar 1 alto: D4/1=D |\n", "bar 1 alto: E4/1=E |\n", "bar 1 alto: !F4/1=F | too-high\n"]
  })
}

// The members use the same voice's name, and differ in all that a piece remembers.
fn piece_for(member: Int) -> Text {
  """
    transpose G to {["Bb", "E", "G up"][member]}
    voice alto comfortable C4-{["A4", "C5", "E5"][member]} outer A3-{["C5", "E5", "G5"][member]}
    lower alto comfortable C4-D4 outer A3-{["E4", "G4", "E5"][member]}
    time {member + 3}/4
    pickup {member + 1}/8
    alto: D{["#", "b", "n"][member]}5/4~=õn-
    alto: D#5/0=„ne“
    key {["Em", "F", "Cb"][member]}
    alto: F4/2.=rõõm,
    alto: D4~+{["F4", "A4", "C5"][member]}/2.
    alto: G4+D4/2.
    rest alto {[1, 8, 999][member]}
    alto: F4/2.
    end

    """
}

// Returns what a member would be told with no network and nobody else there.
fn replies_alone(piece: Str) -> Text {
  var conversation = Session(), replies = ""
  for line in piece.lines() { replies.add(conversation.answer(line).text) }
  replies
}

type Burst = Int where 1 <= it <= 60

// Sends the piece so many bytes at a time, even if that cuts a letter in two.
fn send_in_bursts(connection: Str, piece: [u8], size: Burst) -> Text {
  var replies = List<u8>()
  for burst in piece.chunks(size) { replies.extend(write_bytes(connection, burst, 10ms).bytes()) }
  replies.utf8_lossy() + receive(connection)
}

test "pieces that arrive together and in bits are each answered as if alone" (sizes: [Burst; 3])
    with scenarios {
  with_server(() => {
    replies = simulate(only: [], () => tasks.map_index(3, member => {
      send_in_bursts("member {member}", piece_for(member), sizes[member])
    }))

    for member, reply in replies {
      expect reply.ends_with("done\n")
      expect reply == replies_alone(piece_for(member))
    }
  })
}

type Mishap = mistake | long_line | hangs_up | never_reads

test "another member's mishap changes nothing in my piece" with scenarios {
  mishap = each(Mishap.all)
  with_server(() => {
    mine = piece_for(0)
    middle = mine.bytes.find_bytes("ne“") else panic("no such lyric")
    before = send("mine", mine[..middle])
    _ = send("other", piece_for(1).trim_suffix("end\n"))
    match mishap {
      :mistake => _ = send("other", "tenor: C4/1\n")
      :long_line => _ = send("other", "alto: C4/1=".pad_end(5000, 'a'))
      :hangs_up => close("other")
      :never_reads => _ = write_bytes("other", "alto: C4/1={"a".repeat(4000)}\n".repeat(50), 0s)
    }

    expect before + send("mine", mine[middle..]) == replies_alone(mine)
    expect send("next", piece_for(2)) == replies_alone(piece_for(2))
  })
}
