// How text gets from a draft to its reader.
import tasks
import server/scenarios { checkpoint, close, stored_rows, wait, write_bytes }
import ./helpers { exchange, heard, join, receive, send, sign_in, spoken, start_call, with_server }

with scenarios

// ## Drafts

test "a draft needs a call to someone else who has a token" {
  with_server(() => {
    _ = sign_in("ann", "ann")
    expect send("ann", "TYPE hi\nCALL zed\nCALL ann")
      == ["ERR no_call", "ERR no_such_caller", "ERR no_such_caller"]
  })
}

test "each edit is echoed, and each side of each call has its own draft" {
  with_server(() => {
    start_call("words")
    expect send("ann", "TYPE hi\nTYPE  \nTYPE thex\nBACK")
      == ["OK", "DRAFT hi", "OK", "DRAFT hi ", "OK", "DRAFT hi thex", "OK", "DRAFT hi the"]

    _ = receive("bo")
    expect send("bo", "BACK 9\nBACKWORD\nCLEAR") == ["OK", "OK", "OK"]
    expect send("ann", "CALL cy").has("DRAFT ")
    expect send("ann", "CALL bo").has("DRAFT hi the")
  })
}

test "verbatim text goes at the end of the draft" {
  with_server(() => {
    _ = join("ann", "bo")
    expect send("ann", "DEFINE u you\nTYPE a u\nVERBATIM -turn, u \nTYPE u ").last()
      == "DRAFT a u-turn, u you "
  })
}

test "control characters and broken characters are refused" {
  with_server(() => {
    _ = join("ann", "bo")
    for text in ["", "a\u{8}", "a\tb", "a\rEND 1", "\u{1b}[2J", "\u{85}", "\u{2028}", "\u{202e}"] {
      for start in ["TYPE", "VERBATIM", "DEFINE u"] {
        expect send("ann", "{start} {text}") == ["ERR bad_argument"]
      }
    }

    expect exchange("ann", concat(["TYPE ", "é".bytes[..1], "\n"])) == ["ERR bad_argument"]
    expect send("ann", "BACK -1") == ["ERR bad_argument"]
    expect send("ann", "TYPE 👩‍🦽") == ["OK", "DRAFT 👩‍🦽"]
  })
}

// ## Delivery

test "a reader of keys gets each one, and each backspace" {
  with_server(() => {
    start_call("keys")
    _ = send("ann", "TYPE hu")
    expect heard("bo") == ["TEXT h", "TEXT u"]
    _ = send("ann", "BACK")
    expect heard("bo") == ["FIX u\t"]
    expect spoken(send("ann", "TYPE i\nSEND")) == ["SAID 1 hi"]
    expect heard("bo") == ["TEXT i", "END 1"]
  })
}

test "a reader of words never sees a slip that's mended within the word" {
  with_server(() => {
    start_call("words")
    _ = send("ann", "TYPE I wamt\nBACK 2\nTYPE nt te")
    expect heard("bo") == ["TEXT I ", "TEXT want "]
    _ = send("ann", "TYPE a\nSEND")
    expect heard("bo") == ["TEXT tea", "END 1"]
  })
}

test "a reader of sentences is told at once when one is taken back" {
  with_server(() => {
    start_call("sentences")
    _ = send("ann", "TYPE Hi. Take 10. Th")
    expect heard("bo") == ["TEXT Hi. ", "TEXT Take 10. "]
    _ = send("ann", "BACK 5")
    expect heard("bo") == ["FIX Take 10. \t"]
    _ = send("ann", "TYPE .\nSEND")
    expect heard("bo") == ["TEXT Take 1.", "END 1"]
  })
}

test "a reader of sentences gets a title with the name that follows it" {
  with_server(() => {
    start_call("sentences")
    _ = send("ann", "TYPE Ask Prof. Lee. ")
    expect heard("bo") == ["TEXT Ask Prof. Lee. "]
  })
}

test "full-width and half-width Japanese marks end words and sentences, so BACKWORD stops at them" {
  with_server(() => {
    mark = each("．", "｡", "､")
    mode = each("words", "sentences")
    start_call(mode)
    _ = send("ann", "TYPE 痛いです{mark}薬をください{mark}あ")
    is_finished = mode == "words" or mark != "､"
    expect heard("bo")
      == if is_finished { ["TEXT 痛いです{mark}", "TEXT 薬をください{mark}"] } else { [] }
    expect send("ann", "BACKWORD") == ["OK", "DRAFT 痛いです{mark}薬をください{mark}"]
    expect heard("bo") == []
  })
}

test "a full-width point doesn't split a number, and a half-width stop ends a short form" {
  with_server(() => {
    start_call(each("words", "sentences"))
    _ = send("ann", "TYPE １．５錠です．")
    expect heard("bo") == ["TEXT １．５錠です．"]
    expect send("ann", "CLEAR\nDEFINE u you\nTYPE u｡").last() == "DRAFT you｡"
  })
}

test "a sent message can't be erased, and a blank one can't be sent" {
  with_server(() => {
    start_call("words")
    _ = send("ann", "TYPE yes\nSEND")
    expect spoken(send("bo", "BACK 9\nCLEAR")) == ["TEXT yes", "END 1"]
    expect send("ann", "BACK 9\nSEND\nTYPE  \nSEND")
      == ["OK", "ERR empty", "OK", "DRAFT  ", "ERR empty"]
    expect heard("bo") == []
  })
}

test "messages wait for someone who's away, and go to nobody else" {
  with_server(() => {
    _ = join("ann", "bo")
    _ = send("ann", "TYPE one\nSEND\nTYPE two\nSEND\nTYPE and th")
    expect spoken(join("cy", "ann") + send("cy", "CALL bo")) == []
    expect spoken(join("bo", "ann")) == ["TEXT one", "END 1", "TEXT two", "END 2", "TEXT and "]
  })
}

test "when both sides type and send at once, they get the same messages in the same order" {
  with_server(() => {
    start_call("sentences")
    _ = send("ann", "MODE sentences")
    names = ["ann", "bo"]
    replies = simulate(only: [], () => tasks.map(names, name => {
      spoken(send(name, "TYPE {name}-1\nSEND\nTYPE {name}-2x\nBACK\nSEND"))
    }))

    transcripts = List.filled_by(2, i => {
      lines = (replies[i] + heard(names[i])).filter(line => not line.starts_with("END"))
      lines.map(line => "{line.cut_last(' ').1 else ""}")
    })

    expect transcripts[0] == transcripts[1]
    expect transcripts[0].sorted() == ["ann-1", "ann-2", "bo-1", "bo-2"]
  })
}

// ## Confirming

test "what wasn't confirmed comes again after a dropped link" {
  with_server(() => {
    start_call("words")
    _ = send("ann", "TYPE one\nSEND\nTYPE two\nSEND")
    expect heard("bo") == ["TEXT one", "END 1", "TEXT two", "END 2"]
    expect send("bo", "GOT 3\nGOT 1\nGOT 0") == ["ERR not_delivered", "OK", "OK"]
    close("bo")
    expect spoken(join("bo", "ann")) == ["TEXT two", "END 2"]
  })
}

test "a message is forgotten once both sides have confirmed it" {
  with_server(() => {
    start_call("words")
    _ = send("ann", "TYPE one\nSEND\nTYPE two\nSEND")
    _ = send("bo", "GOT 2")
    expect stored_rows("messages").size == 2
    _ = send("ann", "GOT 1")
    expect stored_rows("messages").size == 1
  })
}

// ## Pace

test "each piece is followed by the time that it takes to read" {
  with_server(() => {
    start_call("words")
    _ = send("bo", "PACE 60")
    _ = send("ann", "TYPE one seventeen two\nSEND")
    expect heard("bo") == ["TEXT one "]
    wait(3s)
    expect heard("bo") == []
    wait(1s)
    expect heard("bo") == ["TEXT seventeen "]
    wait(8s)
    expect heard("bo") == []
    wait(2s)
    expect heard("bo") == ["TEXT two", "END 1"]
  })
}

test "pace counts characters, however many bytes they take, and both halves of a correction" {
  with_server(() => {
    character = each("a", "好", "e\u{301}", "👩🏽‍🦽")
    (first, second) = ("{character.repeat(4)} ", "{character.repeat(2)} ")
    start_call("words")
    _ = send("bo", "PACE 60")
    _ = send("ann", "TYPE {first}\nCLEAR\nTYPE {second}ok ")
    expect heard("bo") == ["TEXT {first}"]
    wait(4s)
    expect heard("bo") == []
    wait(1s)
    expect heard("bo") == ["FIX {first}\t{second}"]
    wait(6s)
    expect heard("bo") == []
    wait(2s)
    expect heard("bo") == ["TEXT ok "]
  })
}

test "the next piece comes as soon as it's due" {
  with_server(() => {
    start_call("words")
    _ = send("bo", "PACE 120")
    _ = write_bytes("ann", "TYPE one two \n", 0s)
    typed_at = checkpoint().at
    _ = scenarios.write_bytes_until("bo", "", 5s, reply => reply.bytes().contains("TEXT two "))
    expect 2_000 <= checkpoint().at - typed_at <= 2_200
  })
}

test "a slow reader is spared text that was changed before they reached it" {
  with_server(() => {
    start_call("words")
    _ = send("bo", "PACE 60")
    _ = send("ann", "TYPE take ten now \nBACKWORD\nBACKWORD\nBACKWORD\nTYPE skip \nSEND")
    wait(6s)
    expect heard("bo") == ["TEXT take ", "FIX take \tskip ", "END 1"]
  })
}

test "a slow pace delays no notice, and a new pace applies at once" {
  with_server(() => {
    start_call("words")
    _ = send("bo", "PACE 1")
    _ = send("ann", "TYPE one two \nHOLD")
    expect receive("bo").has("TURN wait")
    expect send("bo", "PACE 0") == ["OK", "TEXT two "]
  })
}

test "text keeps coming to a caller who is partway through a line" {
  with_server(() => {
    start_call("words")
    _ = exchange("bo", "PACE 60\nTYPE h")
    _ = send("ann", "TYPE one two ")
    wait(5s)
    expect heard("bo") == ["TEXT one ", "TEXT two "]
    expect send("bo", "i") == ["OK", "DRAFT hi"]
  })
}
