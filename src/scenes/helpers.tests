// What the tests in this folder share. Each of them is a scene, which runs the real main on a
// simulated network, disk and clock.
import server/scenarios { close, start, write_bytes }
import ../main

pub fn token(name: Str) -> Text { "{name}-0123456789abcdef" }

pub fn with_server(files: [(Str, [u8])] = [], scene: fn()) {
  tokens = "TOKENS=ann:{token("ann")},bo:{token("bo")},cy:{token("cy")}"
  scenarios.run(main.main, settings: ["--listen", "127.0.0.1:8090", tokens], files: files, scene)
}

// Sends bytes on the named connection, which stays open, and returns the lines that come back.
pub fn exchange(connection: Str, bytes: [u8]) -> List<Text> {
  write_bytes(connection, bytes, 200ms).bytes().utf8_lossy().lines().map(line => "{line}")
}

pub fn send(connection: Str, line: Str) -> List<Text> { exchange(connection, "{line}\n") }

pub fn receive(connection: Str) -> List<Text> { exchange(connection, "") }

pub fn sign_in(connection: Str, name: Str) -> List<Text> { send(connection, "HELLO {token(name)}") }

// Connects a caller, on a connection of the same name, and opens their call.
pub fn join(name: Str, partner: Str) -> List<Text> {
  _ = sign_in(name, name)
  send(name, "CALL {partner}")
}

// Ann and Bo call each other, and Bo reads in the given mode.
pub fn start_call(bo_mode: Str) {
  _ = join("ann", "bo")
  _ = join("bo", "ann")
  _ = send("bo", "MODE {bo_mode}")
  _ = receive("ann")
}

// Keeps the lines that carry the conversation's text.
pub fn spoken(lines: List<Text>) -> List<Text> {
  lines.filter(line => ["TEXT", "FIX", "END", "SAID"].any(verb => line.starts_with(verb)))
}

pub fn heard(connection: Str) -> List<Text> { spoken(receive(connection)) }

// Kills the relay and starts it again, with nobody connected.
pub fn crash() {
  scenarios.kill()
  start([])
  for name in ["ann", "bo"] { close(name) }
}

// Cy's definitions use up any room that the store's log already has.
pub fn fill_disk() {
  scenarios.main_host().edit_disk(disk => { disk.free_bytes = 0 })
  for expansion in ["you".repeat(300), "you"] {
    _ = sign_in("cy", "cy")
    var reply: List<Text> = ["OK"]
    while reply == ["OK"] { reply = send("cy", "DEFINE u {expansion}") }
    expect reply == ["BYE down"]
    close("cy")
  }
}

// Gives many commands without waiting, and returns how many of them get OK.
pub fn count_accepted(connection: Str, lines: Str) -> Int {
  reply = scenarios.write_bytes_until(connection, lines, 1m, sofar => {
    sofar.is_closed() or sofar.bytes().utf8_lossy().count("OK") == lines.count("\n")
  })

  reply.bytes().utf8_lossy().count("OK")
}

// Ann and Bo each confirm messages 2 to `last`, one at a time.
pub fn confirm_each(last: Int) {
  lines = List.filled_by(last - 1, i => "GOT {i + 2}\n").join("")
  for name in ["ann", "bo"] {
    _ = receive(name)
    expect count_accepted(name, lines) == last - 1
  }
}
