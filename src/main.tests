// These tests run the real main on a simulated network, disk and clock.
import server/scenarios { checkpoint, power_loss, send_sigterm, start, wait, write_bytes }

with scenarios

fn token(name: Str) -> Text { "{name}-0123456789abcdef" }

fn with_server(scene: fn()) {
  tokens = "TOKENS=ann:{token("ann")},bo:{token("bo")},cy:{token("cy")}"
  scenarios.run(main, settings: ["--listen", "127.0.0.1:8090", tokens], scene)
}

// Sends bytes on the named connection, which stays open, and returns the lines that come back.
fn exchange(connection: Str, bytes: [u8]) -> List<Text> {
  write_bytes(connection, bytes, 200ms).bytes().utf8_lossy().lines().map(line => "{line}")
}

fn send(connection: Str, line: Str) -> List<Text> { exchange(connection, "{line}\n") }

fn receive(connection: Str) -> List<Text> { exchange(connection, "") }

fn sign_in(connection: Str, name: Str) -> List<Text> { send(connection, "HELLO {token(name)}") }

// ## Signing in

test "a stranger is sent away, and their later lines aren't run" {
  with_server(() => {
    reply = write_bytes("a", "HELLO wrong-0123456789abcdef\nMODE keys\n", 1s)
    expect reply.bytes() == "BYE bad_token\n" and reply.is_closed()
    expect send("b", "MODE keys\nHELLO {token("ann")}") == ["BYE say_hello"]

    expect exchange("c", "HEL") == []
    wait(2m)
    expect receive("c") == ["BYE say_hello"]
  })
}

test "a caller's mode is their own, and survives a power failure" {
  with_server(() => {
    expect sign_in("ann", "ann") == ["WELCOME words ann"]
    expect send("ann", "MODE sentences") == ["OK"]
    power_loss()
    start([])
    expect sign_in("ann again", "ann") == ["WELCOME sentences ann"]
    expect sign_in("bo", "bo") == ["WELCOME words bo"]
  })
}

test "a mistyped line doesn't cost a caller their connection" {
  with_server(() => {
    _ = sign_in("ann", "ann")
    expect send("ann", "MOED keys\nMODE loud\nmode KEYS\r")
      == ["ERR unknown", "ERR bad_argument", "OK"]
  })
}

test "a shutdown says goodbye, and doesn't wait for a quiet caller" {
  with_server(() => {
    _ = sign_in("ann", "ann")
    since = checkpoint()
    send_sigterm()
    expect since.exit_codes() == [0]
    expect receive("ann") == ["BYE stopping"]
    expect checkpoint().at - since.at < 3000
  })
}
