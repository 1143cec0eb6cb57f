// Taking the turn, and the replies that it holds.
import tasks
import server/scenarios { close, power_loss, start, wait, write_bytes }
import ./helpers { crash, heard, join, receive, send, sign_in, spoken, start_call, with_server }

with scenarios

// Bo gives CALL with 40 long replies held, and reads nothing, so the relay stops partway through
// them. Returns the lines that he's due.
fn stall_among_held_replies() -> List<Text> {
  start_call("words")
  _ = send("ann", "HOLD")
  text = "x".repeat(4_096)
  for _ in 0..40 { _ = send("bo", "TYPE {text}\nSEND") }
  _ = write_bytes("bo", "CALL ann\n", 0s)
  wait(1s)
  ["OK"] + List.filled_by(40, i => "HELD {i + 2} {text}")
}

// ## The turn

test "replies are held while someone has the turn, and follow their message" {
  with_server(() => {
    start_call("words")
    expect send("ann", "HOLD") == ["OK", "TURN yours"]
    expect receive("bo") == ["TURN wait"]

    expect send("bo", "TYPE tea?\nSEND\nRELEASE\nTYPE or co").has("OK held")
    expect send("ann", "TYPE I want") == ["OK", "DRAFT I want"]
    expect heard("bo") == ["TEXT I "]
    expect send("ann", "GOT 2") == ["ERR not_delivered"]

    expect spoken(send("ann", "SEND")) == ["SAID 1 I want", "TEXT tea?", "END 2", "TEXT or "]
    expect receive("bo") == ["TURN open", "PARTNER here", "TEXT want", "END 1", "SAID 2 tea?"]
  })
}

test "releasing the turn lets the replies through, and keeps the draft" {
  with_server(() => {
    start_call("words")
    _ = send("ann", "TYPE um\nHOLD")
    _ = send("bo", "TYPE tea?\nSEND")
    expect send("ann", "RELEASE") == ["OK", "TURN open", "TEXT tea?", "END 2"]
    expect spoken(send("ann", "SEND")) == ["SAID 3 um"]
  })
}

test "whoever asked to be next gets the turn, however quickly the holder asks again" {
  with_server(() => {
    start_call("words")
    _ = send("bo", "HOLD")
    expect send("ann", "HOLD") == ["TURN wait", "OK", "TURN next"]
    expect send("bo", "TYPE and\nSEND\nHOLD").last() == "TURN next"
    expect receive("ann").has("TURN yours")
  })
}

test "a turn, its draft and the held replies outlast days of silence and a power failure" {
  with_server(() => {
    start_call("words")
    _ = send("ann", "HOLD\nTYPE I")
    _ = send("bo", "TYPE well?\nSEND")
    wait(72h, jumps: 10)
    expect receive("ann") == []

    power_loss()
    start([])
    close("ann")
    back = join("ann", "bo")
    expect back.has("DRAFT I") and back.has("TURN yours") and spoken(back) == []
    expect spoken(send("ann", "SEND")) == ["SAID 1 I", "TEXT well?", "END 2"]
  })
}

test "opening a call shows a caller their own held replies, which isn't delivery" {
  with_server(() => {
    start_call("words")
    _ = send("ann", "HOLD")
    _ = send("bo", "PACE 1\nTYPE Milk?\nSEND\nTYPE Sugar?\nSEND")
    close("bo")
    expect join("bo", "ann")
      == ["OK", "HELD 2 Milk?", "HELD 3 Sugar?", "DRAFT ", "TURN wait", "PARTNER here"]
    expect send("bo", "GOT 2") == ["ERR not_delivered"]

    _ = receive("ann")
    expect send("ann", "CALL bo") == ["OK", "DRAFT ", "TURN yours", "PARTNER here"]
    _ = send("ann", "RELEASE")
    expect receive("bo") == ["TURN open", "SAID 2 Milk?", "SAID 3 Sugar?"]
    expect send("bo", "CALL ann")
      == ["OK", "DRAFT ", "TURN open", "PARTNER here", "SAID 2 Milk?", "SAID 3 Sugar?"]
  })
}

test "a turn that ends while HELD lines are on their way leaves none of them out" {
  with_server(() => {
    due = stall_among_held_replies()
    expect send("ann", "RELEASE").last() == "END 41"
    expect send("ann", "GOT 41") == ["OK"]
    expect receive("bo").first_items(43) == due + ["DRAFT ", "TURN open"]
  })
}

test "HELD lines stop short only for a connection whose successor has confirmed them" {
  with_server(() => {
    due = stall_among_held_replies()
    _ = send("ann", "RELEASE")
    _ = sign_in("tablet", "bo")
    _ = send("tablet", "CALL ann")
    for name in ["ann", "tablet"] { expect send(name, "GOT 41").last() == "OK" }

    lines = receive("bo")
    expect lines.size < due.size and lines == due[..lines.size - 1] + ["BYE replaced"]
  })
}

test "a client that gives SEND by itself can tell after a dropped link whether its reply is held" {
  with_server(() => {
    start_call("words")
    _ = send("ann", "HOLD")
    _ = send("bo", "TYPE tea?")
    has_arrived = each(false, true)
    _ = write_bytes("bo", if has_arrived { "SEND\n" } else { "SEND" }, 0s)
    wait(1s)
    close("bo")

    expect join("bo", "ann").has(if has_arrived { "DRAFT " } else { "DRAFT tea?" })
    if not has_arrived { _ = send("bo", "SEND") }
    expect spoken(send("ann", "RELEASE")) == ["TEXT tea?", "END 2"]
  })
}

test "when both ask for the turn at once, one has it and the other is next" {
  with_server(() => {
    start_call("words")
    replies = simulate(only: [], () => tasks.map(["ann", "bo"], name => send(name, "HOLD")))
    turns = replies.filter_map(lines => lines.filter(line => line.starts_with("TURN")).last())
    expect turns.sorted() == ["TURN next", "TURN yours"]
  })
}

// This runs many times, each with a different fault inside `simulate`: a crash, a power loss, a
// full disk or a failed sync, at each write and sync in turn.
test "whatever fails, a reply is either still a draft or held once, and an accepted one arrives" {
  with_server(() => {
    start_call("words")
    _ = send("ann", "HOLD\nTYPE wait")
    _ = send("bo", "TYPE tea?")
    (bo_reply, _) = simulate(() => {
      reply = send("bo", "SEND")
      (reply, send("ann", "SEND"))
    })

    // Each caller comes back, and sends their draft again if it's still there.
    for (name, partner, draft) in [("bo", "ann", "tea?"), ("ann", "bo", "wait")] {
      _ = sign_in("{name} again", name)
      if send("{name} again", "CALL {partner}").has("DRAFT {draft}") {
        expect name == "ann" or not bo_reply.has("OK held")
        _ = send("{name} again", "SEND")
      }
    }

    _ = sign_in("ann at last", "ann")
    expect spoken(send("ann at last", "CALL bo")) == ["SAID 1 wait", "TEXT tea?", "END 2"]
  })
}

// ## The turn at the first key

test "with AUTOHOLD on, the first key takes the turn, and erasing it doesn't give the turn up" {
  with_server(() => {
    start_call("words")
    expect send("ann", "AUTOHOLD\nAUTOHOLD maybe") == ["AUTOHOLD off", "OK", "ERR bad_argument"]
    expect send("ann", "AUTOHOLD on\nTYPE X") == ["OK", "OK", "DRAFT X", "TURN yours"]
    expect receive("bo") == ["TURN wait", "PARTNER typing"]
    expect send("bo", "TYPE Milk?\nSEND").has("OK held")
    expect send("ann", "BACK") == ["OK", "DRAFT "]
    expect send("ann", "TYPE Tea") == ["OK", "DRAFT Tea"]
    expect send("ann", "SEND") == ["OK", "DRAFT ", "TURN open", "SAID 1 Tea", "TEXT Milk?", "END 2"]

    crash()
    expect sign_in("ann", "ann").first() == "WELCOME words 0 ann"
    expect send("ann", "AUTOHOLD") == ["AUTOHOLD on", "OK"]
    _ = sign_in("bo", "bo")
    expect send("bo", "AUTOHOLD") == ["AUTOHOLD off", "OK"]
  })
}

test "a first key asks to be next, and a later key or a refused one leaves the turn open" {
  with_server(() => {
    start_call("words")
    for name in ["ann", "bo"] { _ = send(name, "AUTOHOLD on") }
    _ = send("ann", "TYPE A")
    expect send("bo", "VERBATIM B").last() == "TURN next"
    _ = send("ann", "SEND")
    expect receive("bo") == ["TURN yours", "PARTNER here", "TEXT A", "END 1"]
    expect send("bo", "RELEASE\nTYPE ye") == ["OK", "TURN open", "OK", "DRAFT Bye"]
    expect receive("ann") == ["TURN open"]
    expect send("ann", "TYPE {"a".repeat(4_097)}") == ["ERR too_long"]
    expect send("ann", "BACK\nBACKWORD\nCLEAR") == ["OK", "OK", "OK"]
    expect receive("bo") == []
  })
}

test "changing AUTOHOLD needs no call, and leaves the turn and the other settings as they are" {
  with_server(() => {
    _ = sign_in("ann", "ann")
    expect send("ann", "PACE 9\nautohold ON\nMODE keys\nAUTOHOLD")
      == ["OK", "OK", "OK", "AUTOHOLD on", "OK"]
    expect send("ann", "CALL bo\nTYPE a").last() == "TURN yours"
    expect send("ann", "AUTOHOLD off") == ["OK"]
    expect send("ann", "RELEASE\nAUTOHOLD on") == ["OK", "TURN open", "OK"]
    expect sign_in("tablet", "ann") == ["WELCOME keys 9 ann"]
  })
}

test "when both press their first key at once, one has the turn and the other is next" {
  with_server(() => {
    start_call("words")
    for name in ["ann", "bo"] { _ = send(name, "MODE keys\nAUTOHOLD on") }
    replies = simulate(only: [], () => tasks.map(["ann", "bo"], name => send(name, "TYPE a")))
    turns = replies.filter_map(lines => lines.filter(line => line.starts_with("TURN")).last())
    expect turns.sorted() == ["TURN next", "TURN yours"]
    for i, turn in turns {
      expect spoken(replies[i]) == if turn == "TURN yours" { [] } else { ["TEXT a"] }
    }
  })
}

test "whatever fails, a first key is saved with its turn or not at all, and replies then wait" {
  with_server(() => {
    start_call("words")
    _ = send("ann", "AUTOHOLD on")
    reply = simulate(() => send("ann", "TYPE X"))

    crash()
    _ = join("bo", "ann")
    _ = send("bo", "TYPE Milk?\nSEND")
    back = join("ann", "bo")
    if reply.has("OK") or back.has("DRAFT X") {
      expect back == ["OK", "DRAFT X", "TURN yours", "PARTNER here"]
    } else {
      expect back == ["OK", "DRAFT ", "TURN open", "PARTNER here", "TEXT Milk?", "END 1"]
    }
  })
}

// ## Listening

test "LISTEN frees the held replies, and leaves the turn, both drafts and later replies as they are" {
  with_server(() => {
    start_call("words")
    _ = send("ann", "HOLD\nTYPE Tea")
    _ = send("bo", "TYPE Milk?\nSEND\nTYPE Sugar?\nSEND\nHOLD\nTYPE Or ")
    expect send("ann", "LISTEN") == ["OK", "TEXT Milk?", "END 2", "TEXT Sugar?", "END 3"]
    expect receive("bo") == ["SAID 2 Milk?", "SAID 3 Sugar?"]
    for name in ["ann", "bo"] { expect send(name, "GOT 3") == ["OK"] }

    _ = send("bo", "TYPE cake?\nSEND")
    expect send("bo", "CALL ann").filter(line => line.starts_with("HELD")) == ["HELD 5 Or cake?"]
    expect receive("ann") == []
    expect spoken(send("ann", "SEND")) == ["SAID 4 Tea", "TEXT Or ", "TEXT cake?", "END 5"]
  })
}

test "LISTEN needs a call and the turn, and changes no number if nothing is held" {
  with_server(() => {
    _ = sign_in("cy", "cy")
    expect send("cy", "LISTEN") == ["ERR no_call"]
    start_call("words")
    expect send("ann", "LISTEN\nHOLD\nLISTEN") == ["ERR not_yours", "OK", "TURN yours", "OK"]
    expect send("bo", "LISTEN\nHOLD\nLISTEN")
      == ["TURN wait", "ERR not_yours", "OK", "TURN next", "ERR not_yours"]
    expect spoken(send("ann", "TYPE Hi\nSEND")) == ["SAID 1 Hi"]
  })
}

test "a reply that races with LISTEN is either freed or held, and both get the same order" {
  with_server(() => {
    start_call("words")
    _ = send("ann", "HOLD\nTYPE Tea")
    _ = send("bo", "TYPE Milk?\nSEND\nTYPE Sugar?")
    (ann, bo) =
      simulate(only: [], () => tasks.all(() => send("ann", "LISTEN"), () => send("bo", "SEND")))
    expect bo.has("OK held")

    rest = spoken(send("ann", "SEND"))
    if ann.has("END 3") {
      expect ann == ["OK", "TEXT Milk?", "END 2", "TEXT Sugar?", "END 3"] and rest == ["SAID 4 Tea"]
      expect spoken(bo) + heard("bo") == ["SAID 2 Milk?", "SAID 3 Sugar?", "TEXT Tea", "END 4"]
    } else {
      expect ann == ["OK", "TEXT Milk?", "END 2"] and rest == ["SAID 3 Tea", "TEXT Sugar?", "END 4"]
      expect spoken(bo) + heard("bo") == ["SAID 2 Milk?", "TEXT Tea", "END 3", "SAID 4 Sugar?"]
    }
  })
}

test "whatever fails, LISTEN costs no turn, draft or reply, and frees no later reply" {
  with_server(() => {
    start_call("words")
    _ = send("ann", "HOLD\nTYPE Tea")
    _ = send("bo", "TYPE Milk?\nSEND")
    reply = simulate(() => send("ann", "LISTEN"))

    crash()
    _ = join("bo", "ann")
    _ = send("bo", "TYPE Sugar?\nSEND")
    back = join("ann", "bo")
    expect back.has("DRAFT Tea") and back.has("TURN yours")
    rest = spoken(send("ann", "SEND"))
    if reply.has("OK") or back.has("END 2") {
      expect spoken(back) == ["TEXT Milk?", "END 2"]
      expect rest == ["SAID 3 Tea", "TEXT Sugar?", "END 4"]
    } else {
      expect spoken(back) == []
      expect rest == ["SAID 1 Tea", "TEXT Milk?", "END 2", "TEXT Sugar?", "END 3"]
    }
  })
}
