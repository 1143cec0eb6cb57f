// Tries the built relay with its store's memory full, which a simulation can't show.
import net
import settings
import tasks
import ./clients {
  Client, expect_held, largest_message, send_held, sign_in, start_relay, stop_relay,
}

// Each of these callers sends the longest messages until the store refuses one.
fn fill_store(port: net.Port, callers: [Int]) {
  text = largest_message(3)
  tasks.map(callers, caller => {
    var client = sign_in(port, caller)
    for partner in 4..98 {
      client.request("CALL caller{partner}")
      var reply = client.reply_to("CLEAR")
      while reply == "OK" {
        reply = client.reply_to("VERBATIM {text}")
        if reply == "OK" { reply = client.reply_to("SEND") }
      }

      if reply == "BYE down" { return }
      if reply != "ERR full" { panic("a wrong reply") }
    }

    panic("the store didn't fill")
  })
}

fn calls_open_when_the_store_is_full(port: net.Port) {
  setup = "export DATA=full STET_MEMORY=256M"
  replies = List.filled_by(1_000, largest_message)
  var relay = start_relay(port, setup)
  for holder in [0, 2] { Client(port, holder, "words").request("HOLD") }
  send_held(port, 1, replies[..500])
  send_held(port, 3, replies)

  for has_restarted in [false, true] {
    if has_restarted { relay = start_relay(port, setup) }

    // Many callers fill it quickly, and then one takes the room that their connections had.
    fill_store(port, List.filled_by(100, i => i + 100))
    fill_store(port, [if has_restarted { 98 } else { 99 }])
    expect_held(port, 1, replies[..500])
    expect_held(port, 3, replies)
    stop_relay(relay)
  }
}

// With this little memory, a connection can't hold even half of the longest list of abbreviations.
fn every_longest_answer_comes_when_the_store_is_full(port: net.Port) {
  relay = start_relay(port, "export DATA=small STET_MEMORY=32M")
  replies = List.filled_by(1_000, largest_message)
  draft = largest_message(0)
  definitions = List.filled_by(1_000, i => "{i.zero_pad(64)} {"x".repeat(1_024)}")
  Client(port, 0, "words").request("HOLD")
  send_held(port, 1, replies)
  Client(port, 0, "keys").request("TYPE {draft}")
  var replier = sign_in(port, 1)
  for definition in definitions { replier.request("DEFINE {definition}") }
  fill_store(port, [99])

  replier = sign_in(port, 1)
  replier.connection.send("LIST\n")
  while replier.read() != "DEFINED {definitions[0]}" {}
  replier.expect_lines(definitions[1..].map(definition => "DEFINED {definition}") + ["OK"])
  expect_held(port, 1, replies)
  replier = sign_in(port, 1)
  replier.request("CALL caller0")
  replier.connection.send("PEEK\n")
  while replier.read() != "SOFAR {draft}" {}
  replier.expect_lines(["OK"])

  // The whole call can be freed, read and confirmed, whether one message at a time or all at once.
  var holder = sign_in(port, 0)
  holder.request("CALL caller1")
  holder.request("LISTEN")
  holder.expect_messages(replies)
  for number in 2..=1_001 { holder.request("GOT {number}") }
  holder.request("RELEASE")
  while not replier.read().starts_with("SAID 1001 ") {}
  replier.request("GOT 1001")

  // That has made room.
  holder.request("SEND")
  stop_relay(relay)
}

fn main() {
  port = settings.port("PORT") else panic("PORT isn't set")
  every_longest_answer_comes_when_the_store_is_full(port)
  calls_open_when_the_store_is_full(port)
}
