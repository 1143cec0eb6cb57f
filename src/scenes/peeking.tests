// PEEK shows the other person's draft, and changes nothing.
import tasks
import server/scenarios { checkpoint, wait, write_bytes }
import ./helpers {
  crash, exchange, heard, join, receive, send, sign_in, spoken, start_call, with_server,
}

with scenarios

// Plays a call in which each caller gives several commands without waiting for the replies. Returns
// all that the two of them get after each burst. `extra` goes before every command.
fn play_bursts(bo_pace: Int, extra: Str) -> List<Text> {
  bursts = [
    ("bo", "PACE {bo_pace}"),
    ("ann", "TYPE One. Two.\nSEND\nTYPE Take 10. Th"),
    ("bo", "AUTOHOLD on\nTYPE So "),
    ("ann", "CLEAR\nTYPE Take 1.\nSEND\nTYPE Now.\nSEND\nKNOCK\nHOLD\nTYPE Or"),
    ("bo", "LISTEN\nGOT 4\nSEND"),
    ("ann", "CALL bo\nGOT 3\nCALL cy\nCALL bo\nRELEASE"),
  ]

  var received = List<Text>()
  with_server(() => {
    start_call("sentences")
    for (name, burst) in bursts {
      replies = exchange(name, burst.lines().map(line => "{extra}{line}\n").join(""))
      received.push(replies.join("\n"))
      received.push(receive(if name == "ann" { "bo" } else { "ann" }).join("\n"))
      wait(2s)
    }
  })

  received
}

fn without_peeks(output: Str) -> Text {
  var lines = output.lines()
  while lines.find_where(line => line.starts_with("SOFAR ")) is some(at) {
    expect lines[at + 1] == "OK"
    lines.remove_range(at, at + 2)
  }

  lines.join("\n")
}

// Ann sends three messages. In one write, Bo then opens the call, gives `extra` and confirms the
// second. Returns what he gets once the call has opened.
fn confirm_early_after(extra: [u8]) -> Text {
  start_call("words")
  _ = send("ann", "TYPE a\nSEND\nTYPE b\nSEND\nTYPE c\nSEND")
  _ = receive("bo")
  lines = exchange("bo", concat(["CALL ann\n", extra, "GOT 2\n"]))
  expect lines[..4] == ["OK", "DRAFT ", "TURN open", "PARTNER here"]
  lines[4..].join("\n")
}

test "PEEK needs a call and no argument, and doesn't show the caller's own draft" {
  with_server(() => {
    start_call("sentences")
    expect send("bo", "PEEK\nPEEK 1") == ["SOFAR ", "OK", "ERR bad_argument"]
    expect send("bo", "TYPE Hi\npeek") == ["OK", "DRAFT Hi", "SOFAR ", "OK"]
    _ = sign_in("cy", "cy")
    expect send("cy", "PEEK") == ["ERR no_call"]
  })
}

test "a peek shows an unfinished sentence, which still comes later, and its writer isn't told" {
  with_server(() => {
    start_call("sentences")
    _ = send("ann", "AUTOHOLD on\nTYPE Help me!")
    expect receive("bo") == ["TURN wait", "PARTNER typing"]
    for _ in 0..2 { expect send("bo", "PEEK") == ["SOFAR Help me!", "OK"] }
    expect receive("ann") == []
    _ = send("ann", "SEND")
    expect heard("bo") == ["TEXT Help me!", "END 1"]
    expect send("bo", "PEEK") == ["SOFAR ", "OK"]
  })
}

test "a peek shows the draft from its start, and there's no FIX for what was only peeked at" {
  with_server(() => {
    start_call("sentences")
    _ = send("ann", "TYPE Hello. My red")
    expect heard("bo") == ["TEXT Hello. "]
    expect send("bo", "PEEK") == ["SOFAR Hello. My red", "OK"]
    _ = send("ann", "BACKWORD\nTYPE blue coat. ")
    expect receive("bo") == ["TEXT My blue coat. "]
  })
}

test "a peek shows a short form as it was typed, until its word ends" {
  with_server(() => {
    start_call("sentences")
    _ = send("ann", "DEFINE pls please\nTYPE Tea pls")
    expect send("bo", "PEEK") == ["PARTNER typing", "SOFAR Tea pls", "OK"]
    _ = send("ann", "TYPE  ")
    expect send("bo", "PEEK") == ["SOFAR Tea please ", "OK"]
  })
}

test "a peek comes at once, uses none of the pace, and leaves out a message that's on its way" {
  with_server(() => {
    start_call("sentences")
    _ = send("bo", "PACE 60")
    typed_at = checkpoint().at
    _ = send("ann", "TYPE One. Two.\nSEND\nTYPE Thr")
    expect heard("bo") == ["TEXT One. "]
    wait(1s)
    expect send("bo", "PEEK") == ["SOFAR Thr", "OK"]

    rest = scenarios.write_bytes_until("bo", "", 10s, reply => not reply.bytes().is_empty())
    expect rest.bytes() == "TEXT Two.\nEND 1\n" and 5_000 <= checkpoint().at - typed_at <= 5_200
  })
}

test "a peek shows only the open call's draft, even if its writer hasn't come back after a crash" {
  with_server(() => {
    start_call("sentences")
    _ = send("ann", "TYPE For Bo\nCALL cy\nTYPE For Cy")
    crash()
    for name in ["bo", "cy"] { _ = join(name, "ann") }
    expect send("bo", "PEEK") == ["SOFAR For Bo", "OK"]
    expect send("cy", "PEEK") == ["SOFAR For Cy", "OK"]
    _ = send("cy", "CALL bo")
    expect send("cy", "PEEK") == ["SOFAR ", "OK"]
  })
}

test "a peek shows the holder nothing until their turn ends, however they took it" {
  with_server(() => {
    start_call("sentences")
    _ = send("ann", "TYPE Help")
    expect send("bo", each("HOLD", "AUTOHOLD on\nTYPE I")).has("TURN yours")
    expect send("bo", "PEEK") == ["SOFAR ", "OK"]
    _ = send("ann", "TYPE  me!\nSEND\nTYPE Now")
    expect send("bo", "PEEK") == ["SOFAR ", "OK"]
    expect send("bo", "LISTEN\nPEEK") == ["OK", "TEXT Help me!", "END 2", "SOFAR ", "OK"]

    crash()
    _ = join("bo", "ann")
    expect send("bo", "PEEK") == ["SOFAR ", "OK"]
    expect send("bo", "RELEASE\nPEEK") == ["OK", "TURN open", "SOFAR Now", "OK"]
  })
}

test "a holder isn't warned of a change to text that they only peeked at" {
  with_server(() => {
    start_call("sentences")
    _ = send("ann", "TYPE Take 10")
    expect send("bo", "PEEK\nHOLD").has("SOFAR Take 10")
    _ = send("ann", "BACK")
    expect receive("bo") == []
  })
}

test "a peek that races with SEND shows the whole draft or nothing, and the message comes once" {
  with_server(() => {
    start_call("sentences")
    _ = send("ann", "TYPE Help me!")
    (_, bo) =
      simulate(only: [], () => tasks.all(() => send("ann", "SEND"), () => send("bo", "PEEK")))
    expect bo.filter(line => line.starts_with("SOFAR")) is ["SOFAR Help me!" | "SOFAR "]
    expect spoken(bo) + heard("bo") == ["TEXT Help me!", "END 1"]
  })
}

test "apart from its answer, both get the same lines with a peek before every command as with none" {
  pace = each(0, 60)
  expect play_bursts(pace, "PEEK\n").map(output => without_peeks(output)) == play_bursts(pace, "")
}

test "a peek lets no more of a backlog through, however it's spelled and even if it's refused" {
  with_server(() => {
    (peek, answer) = each(
      ("", ""),
      ("PEEK\n", "SOFAR \nOK\n"),
      ("peek\n", "SOFAR \nOK\n"),
      ("PEEK 1\n", "ERR bad_argument\n"),
    )

    expect confirm_early_after(peek)
      == "TEXT a\nEND 1\n{answer}ERR not_delivered\nTEXT b\nEND 2\nTEXT c\nEND 3"
  })
}

test "a line with a broken character is a peek only if its first word is PEEK" {
  with_server(() => {
    expect confirm_early_after(concat(["PEEK ", "é".bytes[..1], "\n"]))
      == "TEXT a\nEND 1\nERR bad_argument\nERR not_delivered\nTEXT b\nEND 2\nTEXT c\nEND 3"
  })

  with_server(() => {
    expect confirm_early_after(concat(["PEEK", "é".bytes[..1], "\n"]))
      == "TEXT a\nEND 1\nERR bad_argument\nTEXT b\nEND 2\nOK\nTEXT c\nEND 3"
  })
}

test "a peek is answered even if the line behind it is unfinished or too long, and text keeps coming" {
  with_server(() => {
    start_call("sentences")
    expect exchange("bo", "PEEK\nPE") == ["SOFAR ", "OK"]
    _ = send("ann", "TYPE Hi. I")
    expect heard("bo") == ["TEXT Hi. "]
    expect send("bo", "EK\n{"PEEK".pad_end(8_193)}") == ["SOFAR Hi. I", "OK", "BYE too_long"]
  })
}

test "a connection that's replaced while it's stuck on peeks doesn't act on the line behind them" {
  with_server(() => {
    start_call("sentences")
    _ = send("ann", "TYPE {"a".repeat(4_096)}")
    _ = write_bytes("bo", "PEEK\n".repeat(100) + "TYPE x\n", 0s)
    wait(1s)
    _ = sign_in("tablet", "bo")
    expect receive("bo").last() == "BYE replaced"
    expect send("tablet", "CALL ann") == ["OK", "DRAFT ", "TURN open", "PARTNER typing"]
  })
}
