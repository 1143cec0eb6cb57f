// Tries the built relay, for what a simulation can't show: real sockets, many callers, the largest
// sizes, the modes of its files and a real kill.
//
// It runs in an empty folder, with the program's path in PROGRAM and a free port in PORT.
import exec
import file_details
import io
import net
import settings
import tasks
import server/listener
import ./clients {
  Client, caller_count, expect_held, largest_message, send_held, start_relay, stop_relay, token,
}

const modes: List<Text> = ["keys", "words", "sentences"]

fn everyone_types_at_once(port: net.Port) {
  tasks.map_index(caller_count - 2, i => {
    caller = i + 2
    var client = Client(port, caller, modes[caller % 3])
    client.request("DEFINE gp my doctor")
    for key in "Hello. Teh ".chars { client.request("TYPE {key}") }
    client.request("BACK 3")
    for key in "his is {caller}. Call gp".chars { client.request("TYPE {key}") }
    client.request("SEND")
    client.expect_messages(["Hello. This is {caller ^ 1}. Call my doctor"])
  })
}

fn a_caller_has_the_most_abbreviations(port: net.Port) {
  var client = Client(port, 0, "keys")
  for i in 0..1_000 {
    client.request("DEFINE {i.zero_pad(64)} {"x".repeat(1_024)}")
  }

  client.request("LIST")
  client.request("TYPE {"{0.zero_pad(64)} ".repeat(125)}", "ERR too_long")
}

fn kill_while_holding(replies: [Text], relay: exec.Child, port: net.Port) {
  var holder = Client(port, 0, "keys")
  holder.request("HOLD")
  send_held(port, 1, replies)

  holder.request("PEEK")  // This reads all that has reached the holder.
  if holder.incoming != "" or not holder.received.is_empty() { panic("a held reply got through") }
  _ = exec.stop(relay, :kill, 10s)
}

fn both_sides_still_get(replies: [Text], port: net.Port) {
  expect_held(port, 1, replies)
  for mode in modes {
    var reader = Client(port, 0, mode)
    reader.request("RELEASE")
    reader.expect_messages(replies)
  }
}

// The first key takes the turn, and the holder then listens to a call that's full of held replies.
fn a_holder_listens_to(replies: [Text], port: net.Port) {
  var holder = Client(port, 2, "keys"), replier = Client(port, 3, "words")
  holder.expect_messages(["Hello. This is 3. Call my doctor"])
  replier.expect_messages(["Hello. This is 2. Call my doctor"])
  holder.request("GOT 2")
  replier.request("GOT 2")
  holder.received.clear()

  flags = largest_message(0)
  replier.request("TYPE {flags}")
  while holder.incoming != flags { _ = holder.read() }
  holder.request("AUTOHOLD on")
  holder.request("VERBATIM {largest_message(3)}")
  replier.request("CLEAR")
  while holder.read() != "CHANGED" {}

  for reply in replies {
    replier.request("TYPE {reply}")
    replier.request("SEND", "OK held")
    replier.request("KNOCK")
  }

  if holder.read() != "KNOCKED" { panic("the knock wasn't heard") }
  holder.connection.send("MODE sentences\n")
  if holder.read() != "OK" { panic("something more interrupted the turn") }
  holder.request("LISTEN")
  holder.expect_messages(replies)

  // Only the holder can send in a full call.
  holder.request("SEND")
}

// The largest draft is peeked at many times over, with no wait for the answers.
fn a_reader_keeps_peeking(port: net.Port) {
  var writer = Client(port, 4, "words"), reader = Client(port, 5, "sentences")
  draft = largest_message(0)
  writer.request("TYPE {draft}")
  reader.connection.send("PEEK\n".repeat(1_000))
  for _ in 0..1_000 {
    var line = reader.read()
    while not line.starts_with("SOFAR") { line = reader.read() }
    if line != "SOFAR {draft}" or reader.read() != "OK" { panic("a peek didn't show the draft") }
  }

  writer.request("SEND")
  reader.expect_messages(["Hello. This is 4. Call my doctor", draft])
}

fn expect_private(path: Path) {
  details = file_details.metadata(path, follow: false) else panic("a saved file is missing")
  if (details.mode & 0o077) != 0 { panic("other users can reach what's saved") }
}

fn saved_files_are_private() {
  expect_private("data")
  entries = io.walk("data", enter: _ => true)
  if entries.is_empty() { panic("nothing was saved") }
  for entry in entries { expect_private(entry.path) }
}

// With this few files, the relay has no room for all of the callers.
fn a_full_relay_keeps_those_it_has(port: net.Port) {
  relay = start_relay(port, setup: "ulimit -n 128")
  var typist = Client(port, 0, "words"), sockets = List<net.Conn>()
  typist.connection.send("TYPE I wa")
  typist.connection.flush()

  for caller in 1..caller_count {
    socket = net.connect("127.0.0.1", port)
    var connection = listener.wrap_outgoing(socket.id(), 60s)
    connection.send("HELLO {token(caller)}\n")
    if connection.read_line(100) == "BYE full".bytes { break }
    sockets.push(socket)
  }

  if sockets.size == caller_count - 1 { panic("nobody was turned away") }
  typist.request("nt")
  stop_relay(relay)
}

fn main() {
  port = settings.port("PORT") else panic("PORT isn't set")
  replies = List.filled_by(1_000, largest_message)
  relay = start_relay(port)
  everyone_types_at_once(port)
  a_caller_has_the_most_abbreviations(port)
  kill_while_holding(replies, relay, port)
  saved_files_are_private()

  restarted = start_relay(port)
  both_sides_still_get(replies, port)
  a_holder_listens_to(replies, port)
  a_reader_keeps_peeking(port)
  stop_relay(restarted)

  a_full_relay_keeps_those_it_has(port)
}
