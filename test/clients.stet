// Starts the built relay and talks to it, for the scripts in this folder.
import exec
import net
import server/listener { Connection }

pub const caller_count = 200

pub fn token(caller: Int) -> Text { "{caller}-0123456789abcdef" }

pub fn start_relay(port: net.Port, setup: Str = "true") -> exec.Child {
  program = Env.get("PROGRAM") else panic("PROGRAM isn't set")
  tokens = List.filled_by(caller_count, i => "caller{i}:{token(i)}").join(",")

  // With no umask, the files are private only if the relay makes them so.
  command = exec.any_program("/usr/bin/env", [
    "TOKENS={tokens}",
    "sh",
    "-c",
    "{setup} && " + `umask 0 && exec "$0" "$@"`,
    copy Str(program),
    "--listen",
    "127.0.0.1:{port}",
  ])
  :started(relay) = exec.start(command, exec.Start { output: :pipe, error: :inherit })
    else panic("the relay didn't start")
  if Exec.stream(relay, :output)?.next() is none { panic("the relay didn't start") }
  relay
}

pub fn stop_relay(relay: exec.Child) {
  if exec.stop(relay, :term, 10s) is not :exited(0) { panic("the relay didn't stop cleanly") }
}

// A client, which keeps the other person's messages as README.md says to.
pub unique type Client {
  socket: net.Conn,
  pub connection: Connection,
  pub incoming: Text = "",
  pub received: List<Text> = [],
}

// Callers 0 and 1 call each other, and so do 2 and 3.
pub fn Client.new(port: net.Port, caller: Int, mode: Str) -> Client {
  var client = sign_in(port, caller)
  client.request("MODE {mode}")
  client.request("CALL caller{caller ^ 1}")
  client
}

pub fn sign_in(port: net.Port, caller: Int) -> Client {
  socket = net.connect("127.0.0.1", port)
  connection = listener.wrap_outgoing(socket.id(), 60s)
  var client = Client { socket, connection }
  client.connection.send("HELLO {token(caller)}\n")
  if not client.read().starts_with("WELCOME") { panic("a caller wasn't welcomed") }
  client
}

pub fn Client.read(edit self) -> Text {
  line = @connection.read_line(10_000).into_text() else panic("a character was split")
  if line.strip_prefix("TEXT ") is some(text) { @incoming.add(text) }
  if line.starts_with("END ") { @received.push(replace(edit @incoming, "")) }
  if line.strip_prefix("FIX ") is some(fix) {
    (removed, added) = fix.cut('\t')
    kept = @incoming.strip_suffix(removed) else panic("text that wasn't shown was taken back")
    @incoming = "{kept}{added else panic("a correction has no tab")}"
  }

  line
}

pub fn Client.reply_to(edit self, line: Str) -> Text {
  @connection.send("{line}\n")
  loop {
    reply = @read()
    if ["OK", "ERR", "BYE"].any(word => reply.starts_with(word)) { return reply }
  }
}

pub fn Client.request(edit self, line: Str, expected: Str = "OK") {
  if @reply_to(line) != expected { panic("a wrong reply") }
}

pub fn Client.expect_lines(edit self, expected: [Text]) {
  for line in expected {
    if @read() != line { panic("a line isn't the one that was due") }
  }
}

pub fn Client.expect_messages(edit self, expected: [Text]) {
  while @received.size < expected.size { _ = @read() }
  if @received != expected { panic("the text that arrived isn't what was sent") }
}

// Sends these replies to a partner who has the turn.
pub fn send_held(port: net.Port, replier: Int, replies: [Text]) {
  var client = Client(port, replier, "words")
  for reply in replies {
    client.request("TYPE {reply}")
    client.request("SEND", "OK held")
  }
}

pub fn expect_held(port: net.Port, replier: Int, replies: [Text]) {
  var client = sign_in(port, replier)
  client.request("CALL caller{replier ^ 1}")
  client.expect_lines(List.filled_by(replies.size, i => "HELD {i + 2} {replies[i]}"))
  client.expect_lines(["DRAFT ", "TURN wait"])
}

// Messages of the greatest size, in shapes that are hard to split into units.
pub fn largest_message(index: Int) -> Text {
  match index {
    0 => "🇳🇿".repeat(512)
    1 => "é{"\u{301}".repeat(2_047)}"
    2 => "。".repeat(1_365)
    else => "{index}. {"Is it so? ".repeat(410)}".first_bytes(4_096)
  }
}
