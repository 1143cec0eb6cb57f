// The notices that ask for a caller's attention: KNOCKED, CHANGED and RING.
import tasks
import server/scenarios { checkpoint, send_sigterm, start, wait }
import ./helpers {
  crash, exchange, heard, join, receive, send, sign_in, spoken, start_call, token, with_server,
}

with scenarios

// Ann is in a call with Cy. Bo's stray key rings, and her own first key then takes the turn.
fn take_turn_after_stray_ring() {
  start_call("words")
  _ = send("ann", "AUTOHOLD on\nCALL cy")
  _ = send("bo", "TYPE x")
  expect receive("ann") == ["RING bo"]
  expect send("ann", "TYPE Hi") == ["OK", "DRAFT Hi", "TURN yours"]
}

// ## Knocking

test "the holder hears one knock until they listen, and none from an earlier turn" {
  with_server(() => {
    start_call("words")
    expect send("bo", "KNOCK") == ["ERR not_waiting"]
    expect send("ann", "HOLD\nKNOCK") == ["OK", "TURN yours", "ERR not_waiting"]
    expect send("bo", "LISTEN") == ["TURN wait", "ERR not_yours"]
    expect send("bo", "KNOCK\nKNOCK\nKNOCK") == ["OK", "OK", "OK"]
    expect receive("ann") == ["KNOCKED"]
    expect send("ann", "LISTEN") == ["OK"]
    expect send("bo", "KNOCK") == ["OK"]
    expect receive("ann") == ["KNOCKED"]
    expect send("ann", "TYPE Hi\nSEND")
      == ["OK", "DRAFT Hi", "OK", "DRAFT ", "TURN open", "SAID 1 Hi"]
    expect send("ann", "HOLD") == ["OK", "TURN yours"]
  })
}

test "a knock needs a call, keeps its sender's place, and stands whatever else they do" {
  with_server(() => {
    _ = sign_in("cy", "cy")
    expect send("cy", "KNOCK") == ["ERR no_call"]
    start_call("words")
    _ = send("ann", "HOLD")
    _ = send("bo", "HOLD\nTYPE Hey")
    expect send("bo", "KNOCK") == ["OK"]
    _ = send("bo", "RELEASE\nKNOCK\nSEND\nKNOCK\nCALL ann\nKNOCK")
    expect receive("ann") == ["KNOCKED"]
    expect send("ann", "HOLD\nTYPE a\nCLEAR") == ["OK", "OK", "DRAFT a", "OK", "DRAFT "]
    expect send("ann", "CALL bo") == ["OK", "DRAFT ", "TURN yours", "PARTNER here", "KNOCKED"]

    // It doesn't pass on with the turn.
    _ = send("bo", "HOLD")
    _ = send("ann", "RELEASE")
    expect receive("bo") == ["TURN yours", "SAID 2 Hey"]
  })
}

test "a knock rings a holder who is in another call, and outlasts a crash" {
  with_server(() => {
    start_call("words")
    _ = send("ann", "HOLD\nCALL cy")
    _ = send("bo", "KNOCK")
    expect receive("ann") == ["RING bo"]

    crash()
    expect sign_in("ann", "ann") == ["WELCOME words 0 ann", "RING bo"]
    expect send("ann", "CALL bo") == ["OK", "DRAFT ", "TURN yours", "PARTNER away", "KNOCKED"]
    _ = send("ann", "LISTEN")
    expect sign_in("tablet", "ann") == ["WELCOME words 0 ann"]
  })
}

test "freed replies come at the holder's pace, and a knock comes at once" {
  with_server(() => {
    start_call("words")
    _ = send("ann", "PACE 60\nHOLD")
    _ = send("bo", "TYPE One two three\nSEND")
    listened_at = checkpoint().at
    expect send("ann", "LISTEN") == ["OK", "TEXT One "]
    _ = send("bo", "TYPE Four\nSEND\nKNOCK")
    expect receive("ann") == ["KNOCKED"]

    for (due, lines) in [(4_000, "TEXT two \n"), (8_000, "TEXT three\nEND 2\n")] {
      reply = scenarios.write_bytes_until("ann", "", 5s, sofar => not sofar.bytes().is_empty())
      expect reply.bytes() == lines and due <= checkpoint().at - listened_at <= due + 200
    }

    wait(1m)
    expect send("ann", "RELEASE") == ["OK", "TURN open", "TEXT Four", "END 4"]
  })
}

test "a knock that races with LISTEN is either answered by it, or heard once" {
  with_server(() => {
    start_call("words")
    _ = send("ann", "HOLD")
    _ = send("bo", "KNOCK")
    expect receive("ann") == ["KNOCKED"]
    (ann, _) =
      simulate(only: [], () => tasks.all(() => send("ann", "LISTEN"), () => send("bo", "KNOCK")))
    is_standing = send("ann", "CALL bo").has("KNOCKED")
    expect ann == if is_standing { ["OK", "KNOCKED"] } else { ["OK"] }
  })
}

// ## Answering old words

test "the holder is warned once that text they have has changed, and LISTEN brings the correction" {
  with_server(() => {
    start_call("words")
    _ = send("bo", "TYPE Take 10 pills. ")
    expect heard("ann") == ["TEXT Take ", "TEXT 10 ", "TEXT pills. "]
    _ = send("ann", "HOLD")
    _ = send("bo", "TYPE Now \nBACKWORD")
    expect receive("ann") == []
    _ = send("bo", "CLEAR")
    expect receive("ann") == ["CHANGED"]
    expect send("ann", "LISTEN") == ["OK"]
    _ = send("bo", "TYPE Take 1 pill.\nSEND")
    expect receive("ann") == []
    expect send("ann", "LISTEN") == ["OK", "FIX 10 pills. \t1 ", "TEXT pill.", "END 2"]
    expect send("ann", "CALL bo").has("TURN yours")
  })
}

test "sending text that the holder has, and then changing the next message, is no cause for a warning" {
  with_server(() => {
    start_call("words")
    _ = send("bo", "TYPE Take 10 ")
    _ = send("ann", "HOLD")
    _ = send("bo", "TYPE pills.\nSEND\nTYPE Or \nCLEAR\nTYPE Now\nSEND")
    expect receive("ann") == []
  })
}

test "a key that alters what the holder has causes a warning, however they took the turn" {
  with_server(() => {
    start_call("words")
    _ = send("ann", "MODE keys\nAUTOHOLD on")
    _ = send("bo", "DEFINE u you\nTYPE u")
    expect send("ann", each("HOLD", "TYPE a")).has("TURN yours")
    _ = send("bo", each("TYPE \u{301}", "TYPE  ", "SEND", "BACK"))
    expect receive("ann") == ["CHANGED"]
    expect spoken(send("ann", "RELEASE"))[0].starts_with("FIX u\t")
  })
}

test "a warning doesn't wait for the pace, and comes once in each turn that holds the correction" {
  with_server(() => {
    start_call("words")
    _ = send("ann", "PACE 1")
    _ = send("bo", "TYPE Ten \nCLEAR")
    expect heard("ann") == ["TEXT Ten "]
    expect send("ann", "HOLD") == ["OK", "TURN yours", "CHANGED"]
    _ = send("bo", "TYPE Ten \nCLEAR")
    expect send("ann", "RELEASE\nHOLD") == ["OK", "TURN open", "OK", "TURN yours", "CHANGED"]
    wait(1h)
    expect send("ann", "RELEASE") == ["OK", "TURN open", "FIX Ten \t"]
  })
}

test "there's no warning for a correction that only the pace delays, or for text that CALL discards" {
  with_server(() => {
    start_call("words")
    _ = send("ann", "PACE 60")
    _ = send("bo", "TYPE Ten \nCLEAR\nTYPE One\nSEND\nTYPE Now ")
    _ = receive("ann")
    expect send("ann", "HOLD") == ["OK", "TURN yours", "PARTNER here"]
    wait(1m)
    expect send("ann", "RELEASE")
      == ["FIX Ten \tOne", "END 1", "OK", "TURN open", "PARTNER typing", "TEXT Now "]

    _ = send("ann", "GOT 1\nHOLD\nCALL bo")
    _ = send("bo", "CLEAR")
    expect receive("ann") == []
  })
}

test "a holder who is warned and knocked at listens, and then finishes their message" {
  with_server(() => {
    start_call("words")
    _ = send("ann", "AUTOHOLD on")
    _ = send("bo", "TYPE Take 10 pills. ")
    expect heard("ann") == ["TEXT Take ", "TEXT 10 ", "TEXT pills. "]
    expect send("ann", "TYPE So ") == ["OK", "DRAFT So ", "TURN yours", "PARTNER here"]
    expect receive("bo") == ["TURN wait", "PARTNER typing", "TEXT So "]
    _ = send("bo", "CLEAR")
    expect receive("ann") == ["CHANGED"]
    _ = send("bo", "TYPE Take 1 pill.\nSEND\nKNOCK")
    expect receive("ann") == ["KNOCKED"]
    expect send("ann", "LISTEN") == ["OK", "FIX 10 pills. \t1 ", "TEXT pill.", "END 2"]
    expect receive("bo") == ["SAID 2 Take 1 pill."]
    _ = send("ann", "TYPE just one")
    expect receive("bo") == ["TEXT just "]
    expect send("ann", "SEND") == ["OK", "DRAFT ", "TURN open", "SAID 3 So just one"]
    expect receive("bo") == ["TURN open", "PARTNER here", "TEXT one", "END 3"]
    for name in ["ann", "bo"] { expect send(name, "GOT 3") == ["OK"] }
  })
}

// ## Ringing

test "a caller is told once of each other person who writes to them, until they've confirmed it" {
  with_server(() => {
    _ = sign_in("bo", "bo")
    _ = join("ann", "bo")
    _ = send("ann", "TYPE h\nTYPE i\nSEND")
    expect receive("bo") == ["RING ann"]

    expect sign_in("tablet", "bo") == ["WELCOME words 0 bo", "RING ann"]
    _ = send("tablet", "CALL ann")
    _ = send("tablet", "GOT 1")
    expect sign_in("phone", "bo") == ["WELCOME words 0 bo"]
  })
}

test "after a crash, drafts and messages ring once for each caller, in the order of their names" {
  with_server(() => {
    start_call("words")
    _ = join("cy", "ann")
    _ = send("cy", "TYPE Hi\nSEND\nTYPE More")
    _ = send("bo", "TYPE x")
    crash()
    expect sign_in("ann", "ann") == ["WELCOME words 0 ann", "RING bo", "RING cy"]
  })
}

test "a ring waits until the turn is over" {
  with_server(() => {
    start_call("words")
    _ = send("ann", "HOLD")
    _ = join("cy", "ann")
    _ = send("cy", "HOLD")
    expect receive("ann") == []
    expect send("ann", "RELEASE") == ["OK", "TURN open", "RING cy"]
  })
}

test "someone who rang, stopped and wrote again during a turn rings when it ends" {
  with_server(() => {
    take_turn_after_stray_ring()
    _ = send("bo", "BACK\nTYPE Help, I fell\nSEND")
    expect receive("ann") == []
    expect send("ann", "SEND") == ["OK", "DRAFT ", "TURN open", "SAID 1 Hi", "RING bo"]
  })
}

test "the end of a turn repeats no ring that stood all along, or that has nothing waiting" {
  with_server(() => {
    take_turn_after_stray_ring()
    _ = exchange("bo", each("", "BACK\n", "BACK\nTYPE y\nBACK\n"))
    expect send("ann", "SEND") == ["OK", "DRAFT ", "TURN open", "SAID 1 Hi"]
  })
}

test "someone whose ring was answered during a turn rings again when it ends, if they've written" {
  with_server(() => {
    start_call("words")
    _ = send("ann", "HOLD\nCALL cy")
    _ = send("bo", "KNOCK")
    expect receive("ann") == ["RING bo"]
    expect not send("ann", "HOLD\nCALL bo\nLISTEN\nCALL cy").has("RING bo")
    _ = send("bo", "TYPE Help, I fell\nSEND\nKNOCK")
    expect receive("ann") == []
    expect send("ann", "RELEASE") == ["OK", "TURN open", "RING bo"]
  })
}

test "a reply can be read after its writer's token is withdrawn" {
  with_server(() => {
    _ = join("cy", "ann")
    _ = send("cy", "TYPE bye\nSEND")
    send_sigterm()
    start(["TOKENS=ann:{token("ann")}"])
    expect spoken(join("ann", "cy")) == ["TEXT bye", "END 1"]
    expect send("ann", "CALL bo") == ["ERR no_such_caller"]
  })
}
