// Tries the built relay, for what a simulation can't show: real sockets, many callers, the largest
// sizes, the modes of its files and a real kill.
//
// It runs in an empty folder, with the program's path in PROGRAM and a free port in PORT.
import exec
import file_details
import io
import net
import settings
import tasks
import server/listener
import ./clients { Client, caller_count, largest_message, start_relay, token }

const modes: List<Text> = ["keys", "words", "sentences"]

fn everyone_types_at_once(port: net.Port) {
  tasks.map_index(caller_count - 2, i => {
    caller = i + 2
    var client = Client(port, caller, modes[caller % 3])
    client.request("DEFINE gp my doctor")
    for key in "Hello. Teh ".chars { client.request("TYPE {key}") }
    client.request("BACK 3")
    for key in "his is {caller}. Call gp".chars { client.request("TYPE {key}") }
    client.request("SEND")
    client.expect_messages(["Hello. This is {caller ^ 1}. Call my doctor"])
  })
}

// The first key takes the turn, and the holder then listens to a call that's full of held replies.
fn a_holder_listens_to(replies: [Text], port: net.Port) {
  var holder = Client(port, 2, "keys"), replier = Client(port, 3, "words")
  holder.expect_messages(["Hello. This is 3. Call my doctor"])
  replier.expect_messages(["Hello. This is 2. Call my doctor"])
  holder.request("GOT 2")
  replier.request("GOT 2")
  holder.received.clear()

  flags = largest_message(0)
  replier.request("TYPE {flags}")
  while holder.incoming != flags { _ = holder.read() }
  holder.request("AUTOHOLD on")
  holder.request("VERBATIM {largest_message(3)}")
  replier.request("CLEAR")
  while holder.read() != "CHANGED" {}

  for reply in replies {
    replier.request("TYPE {reply}")
    replier.request("SEND", "OK held")
    replier.request("KNOCK")
  }

  if holder.read() != "KNOCKED" { panic("the knock wasn't heard") }
  holder.connection.send("MODE sentences\n")
  if holder.read() != "OK" { panic("something more interrupted the turn") }
  holder.request("LISTEN")
  holder.expect_messages(replies)

  // Only the holder can send in a full call.
  holder.request("SEND")
}

// The largest draft is peeked at many times over, with no wait for the answers.
fn a_reader_keeps_peeking(port: net.Port) {
  var writer = Client(port, 4, "words"), reader = Client(port, 5, "sentences")
  draft = largest_message(0)
  writer.request("TYPE {draft}")
  reader.connection.send("PEEK\n".repeat(1_000))
  for _ in 0..1_000 {
    var line = reader.read()
    while not line.starts_with("SOFAR") { line = reader.read() }
    if line != "SOFAR {draft}" or reader.read() != "OK" { panic("a peek didn't show the draft") }
  }

  writer.request("SEND")
  reader.expect_messages(["Hello. This is 4. Call my doctor", draft])
}

fn expect_private(path: Path) {
  details = file_details.metadata(path, follow: false) else panic("a saved file is missing")
  if (details.mode & 0o077) != 0 { panic("other users can reach what's saved") }
}

fn saved_files_are_private() {
  expect_private("data")
  entries = io.walk("data", enter: _ => true)
  if entries.is_empty() { panic("nothing was saved") }
  for entry in entries { expect_private(entry.path) }
}

// With this few files, the relay has no room for all of the callers.
fn a_full_relay_keeps_those_it_has(port: net.Port) {
  relay = start_relay(port, setup: "ulimit -n 128")
  var typist = Client(port, 0, "words"), sockets = List<net.Conn>()
  typist.connection.send("TYPE I wa")
  typist.connection.flush()

  for caller in 1..caller_count {
    socket = net.connect("127.0.0.1", port)
    var connection = listener.wrap_outgoing(socket.id(), 60s)
    connection.send("HELLO {token(caller)}\n")
    if connection.read_line(100) == "BYE full".bytes { break }
    sockets.push(socket)
  }

  if sockets.size == caller_count - 1 { panic("nobody was turned away") }
  typist.request("nt")
  if exec.stop(relay, :term, 10s) is not :exited(0) { panic("the relay didn't stop cleanly") }
}

fn main() {
  port = settings.port("PORT") else panic("PORT isn't set")
  relay = start_relay(port)
  everyone_types_at_once(port)

  var holder = Client(port, 0, "keys"), replier = Client(port, 1, "words")
  for i in 0..1_000 {
    holder.request("DEFINE {i.zero_pad(64)} {"x".repeat(1_024)}")
  }

  holder.request("LIST")
  holder.request("TYPE {"{0.zero_pad(64)} ".repeat(125)}", "ERR too_long")

  // Fill the call with held replies, and kill the relay.
  replies = List.filled_by(1_000, largest_message)
  holder.request("HOLD")
  for reply in replies {
    replier.request("TYPE {reply}")
    replier.request("SEND", "OK held")
  }

  if holder.incoming != "" or not holder.received.is_empty() { panic("a held reply got through") }
  _ = exec.stop(relay, :kill, 10s)
  saved_files_are_private()
  restarted = start_relay(port)

  replier = Client(port, 1, "words")
  for i, reply in replies {
    if replier.read() != "HELD {i + 2} {reply}" { panic("a held reply wasn't shown to its writer") }
  }

  for mode in modes {
    var reader = Client(port, 0, mode)
    reader.request("RELEASE")
    reader.expect_messages(replies)
  }

  a_holder_listens_to(replies, port)
  a_reader_keeps_peeking(port)
  if exec.stop(restarted, :term, 10s) is not :exited(0) { panic("the relay didn't stop cleanly") }
  a_full_relay_keeps_those_it_has(port)
}
