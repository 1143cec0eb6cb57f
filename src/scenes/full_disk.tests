// What still works on a full disk, and how far its reserve goes.
import server/scenarios { close, set_disk_fault, start, stored_rows }
import ./helpers {
  confirm_each, count_accepted, crash, fill_disk, join, receive, send, spoken, start_call, token,
  with_server,
}

with scenarios

table Move | line: Str {
  hold     | "HOLD"
  release  | "RELEASE"
  listen   | "LISTEN"
  knock    | "KNOCK"
  reply    | "TYPE hi\nSEND"
}

type Moves = List<(Bool, Move)> where it.size <= 8

// Gives a command that changes nothing, far more often than a full disk's reserve could save it.
fn repeat_without_writing(connection: Str, line: Str) {
  // Each of the call's rows has Ann's name in its key, so this sees a write however small it is.
  writes = scenarios.count_writes_containing("ann")
  expect writes > 0

  due = "OK\n".repeat(20_000)
  replies = scenarios.write_bytes_until(connection, "{line}\n".repeat(20_000), 5m, sofar => {
    sofar.is_closed() or sofar.bytes().size >= due.size
  })

  expect replies.bytes() == due
  expect scenarios.count_writes_containing("ann") == writes
}

// ## Changes that need room

test "a key that can't be saved ends the connection, so later keys don't act on the wrong text" {
  with_server(() => {
    _ = join("ann", "bo")
    _ = send("ann", "TYPE no")
    set_disk_fault(:full)
    expect send("ann", "TYPE x\nBACK") == ["BYE down"]
    set_disk_fault(:ok)
    close("ann")
    expect join("ann", "bo").has("DRAFT no")
  })
}

test "on a full disk, a change that needs room ends the connection" {
  with_server(() => {
    _ = join("ann", "bo")
    _ = send("ann", "TYPE no")
    fill_disk()
    line = each(
      "HOLD",
      "SEND",
      "TYPE x",
      "VERBATIM x",
      "BACK 0",
      "MODE keys",
      "PACE 9",
      "AUTOHOLD on",
      "DEFINE u you",
    )
    expect send("ann", line) == ["BYE down"]
  })
}

test "on a full disk, a knock that stands can be repeated and answered, but a new one isn't saved" {
  with_server(() => {
    start_call("words")
    _ = send("ann", "HOLD")
    _ = send("bo", "KNOCK")
    fill_disk()
    expect send("bo", "KNOCK") == ["OK"]
    expect send("ann", "LISTEN") == ["KNOCKED", "OK"]
    expect send("bo", "KNOCK") == ["BYE down"]
  })
}

// ## Reading and making room

test "messages can be read and confirmed when the disk is full, since that's how room is made" {
  with_server(() => {
    start_call("words")
    _ = send("ann", "TYPE one\nSEND")
    fill_disk()

    expect send("bo", "GOT 1").last() == "OK"
    expect send("ann", "GOT 1") == ["OK"]
    expect stored_rows("messages").is_empty()
  })
}

test "a turn can end on a full disk, so that the held replies can be read and confirmed" {
  with_server(() => {
    start_call("words")
    _ = send("ann", "HOLD")
    _ = send("bo", "TYPE Milk?\nSEND")
    fill_disk()
    expect send("ann", "RELEASE") == ["OK", "TURN open", "TEXT Milk?", "END 2"]
    for name in ["ann", "bo"] { expect send(name, "GOT 2").last() == "OK" }
  })
}

test "LISTEN works on a full disk, so that the held replies can be read and confirmed" {
  with_server(() => {
    start_call("words")
    _ = send("ann", "HOLD")
    _ = send("bo", "TYPE Milk?\nSEND")
    fill_disk()
    expect send("ann", "LISTEN") == ["OK", "TEXT Milk?", "END 2"]
    for name in ["ann", "bo"] { expect send(name, "GOT 2").last() == "OK" }
  })
}

test "a peek shows the longest draft in one line, on a full disk" {
  with_server(() => {
    start_call("sentences")
    draft = "é".repeat(2_048)
    _ = send("ann", "TYPE {draft}")
    fill_disk()
    expect send("bo", "PEEK") == ["PARTNER typing", "SOFAR {draft}", "OK"]
  })
}

test "however a call stands when the disk fills, its two people can read and confirm all of it" (
  moves: Moves,
) {
  with_server(() => {
    start_call("words")
    for (is_ann, move) in moves {
      _ = send(if is_ann { "ann" } else { "bo" }, move.line)
    }

    fill_disk()

    for name in ["ann", "bo"] { expect send(name, "RELEASE").has("OK") }
    for (name, partner) in [("ann", "bo"), ("bo", "ann")] {
      _ = receive(name)
      ends = spoken(send(name, "CALL {partner}")).filter(line => not line.starts_with("TEXT"))
      expect ends.size == moves.count(((_, move)) => move is :reply)
      for line in ends {
        expect send(name, "GOT {line.split(' ').get(1) else panic("no number")}") == ["OK"]
      }
    }

    expect stored_rows("messages").is_empty()
  })
}

// ## The reserve

// So how much of the reserve they need doesn't depend on what anyone has written.
test "however a call stands, the commands that work on a full disk write nobody's text to it" (
  moves: Moves,
) {
  with_server(() => {
    start_call("words")
    for (is_ann, move) in moves {
      _ = send(if is_ann { "ann" } else { "bo" }, "VERBATIM my words\n{move.line}")
    }

    for name in ["ann", "bo"] { _ = send(name, "DEFINE mw my words\nVERBATIM my words") }
    writes = scenarios.count_writes_containing("my words")
    expect writes > 0

    confirmations = List.filled_by(2 * moves.size, i => "GOT {i + 1}").join("\n")
    for lines in ["LISTEN", "RELEASE", confirmations] {
      for name in ["ann", "bo"] { _ = send(name, lines) }
    }

    expect stored_rows("messages").is_empty()
    expect scenarios.count_writes_containing("my words") == writes
  })
}

test "a holder who repeats LISTEN on a full disk doesn't use up the room to end their turn" {
  set_time_limit(120s)
  with_server(() => {
    start_call("words")
    _ = send("ann", "HOLD\nTYPE {"x".repeat(4_096)}")
    fill_disk()
    repeat_without_writing("ann", "LISTEN")
    expect send("ann", "RELEASE") == ["OK", "TURN open"]
  })
}

test "a client that repeats RELEASE or GOT on a full disk doesn't use up the room to end a turn" {
  set_time_limit(120s)
  with_server(() => {
    start_call("words")
    _ = send("ann", "HOLD")
    _ = send("bo", "TYPE Milk?\nSEND\nTYPE {"x".repeat(4_096)}")
    fill_disk()
    repeat_without_writing("bo", each("RELEASE", "GOT 0"))
    expect send("ann", "RELEASE") == ["OK", "TURN open", "PARTNER typing", "TEXT Milk?", "END 2"]
  })
}

test "on a full disk, both can confirm a full call one by one, whatever their drafts, and turns still end" {
  set_time_limit(120s)
  with_server(() => {
    start_call("words")
    _ = send("ann", "CALL cy\nHOLD\nCALL bo\nHOLD")
    _ = join("cy", "ann")
    _ = send("bo", "CALL cy\nHOLD\nCALL ann")
    _ = send("cy", "TYPE Help\nSEND\nCALL bo\nTYPE Help\nSEND")
    close("cy")
    expect count_accepted("bo", "TYPE hi\nSEND\n".repeat(1_000)) == 2_000
    (ann_draft, bo_draft) = ("a".repeat(4_096), "b".repeat(4_096))
    _ = send("ann", "TYPE {ann_draft}")
    _ = send("bo", "TYPE {bo_draft}")
    fill_disk()

    expect send("ann", "RELEASE").last() == "END 1001"
    confirm_each(last: 1_001)
    _ = send("ann", "CALL cy")

    // Bo's draft rings, now that their call isn't her open one.
    expect send("ann", "RELEASE") == ["OK", "TURN open", "TEXT Help", "END 2", "RING bo"]

    crash()
    expect join("ann", "bo").has("DRAFT {ann_draft}")
    expect join("bo", "ann").has("DRAFT {bo_draft}")
    _ = send("bo", "CALL cy")
    expect send("bo", "LISTEN") == ["OK", "TEXT Help", "END 2"]
  })
}

test "the reserve covers a full call between names of 64 bytes, as README.md says" {
  set_time_limit(120s)
  (ann, bo) = ("a".repeat(64), "b".repeat(64))
  with_server(() => {
    start(["TOKENS={ann}:{token("ann")},{bo}:{token("bo")},cy:{token("cy")}"])
    _ = join("ann", bo)
    _ = join("bo", ann)
    _ = send("ann", "HOLD")
    expect count_accepted("bo", "TYPE hi\nSEND\n".repeat(1_000)) == 2_000
    fill_disk()
    expect send("ann", "LISTEN").last() == "END 1001"
    confirm_each(last: 1_001)
    expect send("ann", "RELEASE") == ["OK", "TURN open"]
  })
}
