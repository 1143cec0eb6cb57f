// Tests of connections and of the process, which run the real main on a simulated network, disk and
// clock. Those of what happens in a call are in scenes/.
import file_details
import io
import tasks
import server/scenarios { checkpoint, close, power_loss, send_sigterm, start, wait, write_bytes }
import ./scenes/helpers { exchange, join, receive, send, sign_in, start_call, token, with_server }

with scenarios

// A scene's clients are all local, and this gives them one public address.
type PublicClients {}

PublicClients is Net {
  fn peer_key(self, _c: net.Conn) -> net.PeerKey? {
    net.PeerKey { network: 7, subnet: 7, is_public: true }
  }

  forward listen,
    listen_as,
    accept,
    connect,
    connect_public,
    read,
    write,
    write_pieces,
    write_counted,
    read_some,
    peek,
    write_some,
    wait_for_any,
    wait_for_close,
    bytes_written,
    unacked_bytes,
    cancel_on_close,
    shutdown,
    cancel_holder,
    close,
    reset_on_close,
    is_open,
    keep_open,
    attach_to_task
}

fn main_with_public_clients() -> u8 {
  with Net = PublicClients {} { main() }
}

fn with_public_server(scene: fn()) {
  tokens = "TOKENS=ann:{token("ann")},bo:1234"
  scenarios.run(main_with_public_clients, settings: ["--listen", "127.0.0.1:8090", tokens], scene)
}

// Gives a token on 40 connections within a second, and returns the answers in order.
fn keep_guessing(guess: Str) -> List<Text> {
  tasks.map_index(40, i => {
    _ = tasks.sleep(20ms * i)
    send("guess {i}", "HELLO {guess}").join("\n")
  })
}

fn main_then_save_a_file() -> u8 {
  code = main()
  io.save("data/transcript", "hi") catch _ { panic("the file wasn't saved") }
  code
}

// ## Signing in

test "a stranger is sent away, and their later lines aren't run" {
  with_server(() => {
    reply = write_bytes("a", "HELLO wrong-0123456789abcdef\nMODE keys\n", 1s)
    expect reply.bytes() == "BYE bad_token\n" and reply.is_closed()
    expect send("b", "MODE keys\nHELLO {token("ann")}") == ["BYE say_hello"]

    expect exchange("c", "HEL") == []
    wait(2m)
    expect receive("c") == ["BYE say_hello"]
  })
}

test "a token of 15 bytes is warned of and doesn't sign in, and one of 16 does" {
  with_server(() => {
    start(["TOKENS=cy:0123456789abcde,di:0123456789abcdef"])
    expect scenarios.server_log(0)
      .any(line => line.contains("TOKENS") and line.contains("16 bytes"))
    expect send("cy", "HELLO 0123456789abcde") == ["BYE bad_token"]
    expect send("di", "HELLO 0123456789abcdef") == ["WELCOME words 0 di"]
  })
}

test "someone who keeps guessing from a public address is told to try later" {
  with_public_server(() => {
    // Bo's token is too short, so it counts as a wrong guess too.
    answers = keep_guessing(each("wrong", "1234", token("wrong")))
    expect answers.first() == "BYE bad_token" and answers.last() == "BYE try_later"
    expect answers.count(answer => answer == "BYE bad_token") == 30

    // They don't lock out a caller who shares their address.
    expect sign_in("ann", "ann") == ["WELCOME words 0 ann"]
  })
}

test "a caller's mode and pace are their own, and survive a power failure" {
  with_server(() => {
    expect sign_in("ann", "ann") == ["WELCOME words 0 ann"]
    expect send("ann", "MODE sentences\nPACE 90") == ["OK", "OK"]
    power_loss()
    start([])
    expect sign_in("ann again", "ann") == ["WELCOME sentences 90 ann"]
    expect sign_in("bo", "bo") == ["WELCOME words 0 bo"]
  })
}

// ## Lines

test "a mistyped line doesn't cost a caller their connection" {
  with_server(() => {
    _ = sign_in("ann", "ann")
    expect send("ann", "MOED keys\nMODE loud\nmode KEYS\r")
      == ["ERR unknown", "ERR bad_argument", "OK"]
  })
}

test "a line that's too long ends the connection, even if it's unfinished" {
  with_server(() => {
    _ = join("ann", "bo")
    expect exchange("ann", "TYPE {"a".repeat(9_000)}{each("", "\n")}") == ["BYE too_long"]
  })
}

test "a line can have 8,192 bytes, and no more" {
  with_server(() => {
    _ = sign_in("ann", "ann")
    expect send("ann", "LIST".pad_end(8_192)) == ["OK"]
    expect send("ann", "LIST".pad_end(8_192) + "\r") == ["OK"]
    expect send("ann", "LIST".pad_end(8_193)) == ["BYE too_long"]
  })
}

test "a line gets the same answer however it ends, and however its last bytes arrive" {
  with_server(() => {
    size = each(4, 8_191, 8_192, 8_193)
    line = "LIST".pad_end(size) + each("\n", "\r\n")
    cut = line.size - each(0..=3)
    _ = sign_in("ann", "ann")
    var replies = exchange("ann", line[..cut])
    if replies.is_empty() { replies = exchange("ann", line[cut..]) }
    expect replies == [if size <= 8_192 { "OK" } else { "BYE too_long" }]
  })
}

// ## Time limits

test "a caller is never timed out, between keys or in the middle of a line" {
  with_server(() => {
    _ = join("ann", "bo")
    expect send("ann", "TYPE h") == ["OK", "DRAFT h"]
    wait(72h, jumps: 10)
    expect exchange("ann", "TYPE ") == []
    wait(72h, jumps: 10)
    expect send("ann", "i") == ["OK", "DRAFT hi"]
  })
}

// Either of these would end a slow typist's call, whatever their connection's own limits are.
expect talk.options.request_read_timeout is none and talk.options.evict_when_full is not :any_idle

test "a client that stops reading has a minute to catch up, and then keeps its draft and its turn" {
  with_server(() => {
    _ = join("ann", "bo")
    _ = send("ann", "HOLD\nTYPE I\nDEFINE a {"x".repeat(1_024)}")
    _ = write_bytes("ann", "LIST\n".repeat(200), 0s)
    wait(55s)
    expect receive("ann").count(line => line == "OK") == 200

    _ = write_bytes("ann", "LIST\n".repeat(200), 0s)
    wait(3m)
    expect write_bytes("ann", "", 1s).is_closed()
    _ = sign_in("tablet", "ann")
    expect send("tablet", "CALL bo") == ["OK", "DRAFT I", "TURN yours", "PARTNER away"]
  })
}

// ## Presence and taking over

test "a caller is told when the other person comes, types and goes" {
  with_server(() => {
    expect join("bo", "ann") == ["OK", "DRAFT ", "TURN open", "PARTNER away"]
    expect join("ann", "bo").has("PARTNER here")
    expect receive("bo") == ["PARTNER here"]
    _ = send("ann", "TYPE h")
    expect receive("bo") == ["PARTNER typing"]
    _ = send("ann", "CALL cy")
    expect receive("bo") == ["PARTNER away"]
    _ = send("ann", "CALL bo")
    expect receive("bo") == ["PARTNER typing"]
    close("ann")
    expect receive("bo") == ["PARTNER away"]
  })
}

test "a new connection takes over from an old one, whose end then changes nothing" {
  with_server(() => {
    start_call("words")
    _ = send("ann", "HOLD\nTYPE I")
    _ = sign_in("tablet", "ann")
    expect send("tablet", "CALL bo") == ["OK", "DRAFT I", "TURN yours", "PARTNER here"]
    expect receive("ann") == ["BYE replaced"]
    wait(10s)
    expect receive("bo").last() == "PARTNER typing"
  })
}

test "a connection that's replaced while its output is stuck doesn't act on its late input" {
  with_server(() => {
    start_call("keys")
    _ = send("ann", "TYPE {"a".repeat(4_096)}\nSEND")
    _ = receive("bo")

    // Each CALL sends the message again, and Bo reads none of it, so the relay stops partway.
    _ = write_bytes("bo", "CALL ann\nTYPE x\n".repeat(20), 0s)
    wait(1s)
    _ = sign_in("tablet", "bo")
    draft = send("tablet", "CALL ann").first_where(line => line.starts_with("DRAFT"))
    expect draft is some(line) and line.starts_with("DRAFT x") and line.count("x") < 20

    expect receive("bo").last() == "BYE replaced"
    expect receive("tablet") == []
    close("ann")
    expect receive("tablet") == ["PARTNER away"]
  })
}

test "a connection that's stuck on a long reply doesn't keep a new one waiting" {
  with_server(() => {
    _ = send("ann", "HELLO {token("ann")}\nDEFINE a {"x".repeat(1_024)}")
    _ = write_bytes("ann", "LIST\n".repeat(200), 0s)
    wait(1s)
    expect sign_in("tablet", "ann") == ["WELCOME words 0 ann"]
  })
}

test "a key that races with a new connection is either in its first DRAFT, or has no effect" {
  with_server(() => {
    _ = join("ann", "bo")
    _ = exchange("tablet", "HEL")
    (_, lines) = simulate(
      only: [],
      () => tasks.all(
        () => send("ann", "TYPE x"),
        () => send("tablet", "LO {token("ann")}\nCALL bo"),
      ),
    )

    expect (lines + receive("tablet")).count(line => line.starts_with("DRAFT")) == 1
  })
}

// ## The process

test "a shutdown says goodbye, and doesn't wait for a quiet caller" {
  with_server(() => {
    _ = sign_in("ann", "ann")
    since = checkpoint()
    send_sigterm()
    expect since.exit_codes() == [0]
    expect receive("ann") == ["BYE stopping"]
    expect checkpoint().at - since.at < 3000
  })
}

// The store makes its own files private whatever main does, which test/run.stet checks.
test "any other file that the relay comes to save is private too" {
  tokens = "TOKENS=ann:{token("ann")}"
  scenarios.run(main_then_save_a_file, settings: ["--listen", "127.0.0.1:8090", tokens], () => {
    send_sigterm()
    details =
      scenarios.main_host().run_function(() => file_details.metadata("data/transcript", false))
    expect details?.mode == 0o600
  })
}
