// These tests run the real main on a simulated network, disk and clock.
import file_details
import io
import tasks
import server/scenarios { checkpoint, close, power_loss, send_sigterm, start, wait, write_bytes }
import ./scenes/helpers {
  crash, exchange, heard, join, receive, send, sign_in, spoken, start_call, token, with_server,
}

with scenarios

// ## Signing in

test "a stranger is sent away, and their later lines aren't run" {
  with_server(() => {
    reply = write_bytes("a", "HELLO wrong-0123456789abcdef\nMODE keys\n", 1s)
    expect reply.bytes() == "BYE bad_token\n" and reply.is_closed()
    expect send("b", "MODE keys\nHELLO {token("ann")}") == ["BYE say_hello"]

    expect exchange("c", "HEL") == []
    wait(2m)
    expect receive("c") == ["BYE say_hello"]
  })
}

test "a token of 15 bytes is warned of and doesn't sign in, and one of 16 does" {
  with_server(() => {
    start(["TOKENS=cy:0123456789abcde,di:0123456789abcdef"])
    expect scenarios.server_log(0)
      .any(line => line.contains("TOKENS") and line.contains("16 bytes"))
    expect send("cy", "HELLO 0123456789abcde") == ["BYE bad_token"]
    expect send("di", "HELLO 0123456789abcdef") == ["WELCOME words 0 di"]
  })
}

// A scene's clients are all local, and this gives them one public address.
type PublicClients {}

PublicClients is Net {
  fn peer_key(self, _c: net.Conn) -> net.PeerKey? {
    net.PeerKey { network: 7, subnet: 7, is_public: true }
  }

  forward listen,
    listen_as,
    accept,
    connect,
    connect_public,
    read,
    write,
    write_pieces,
    write_counted,
    read_some,
    peek,
    write_some,
    wait_for_any,
    wait_for_close,
    bytes_written,
    unacked_bytes,
    cancel_on_close,
    shutdown,
    cancel_holder,
    close,
    reset_on_close,
    is_open,
    keep_open,
    attach_to_task
}

fn main_with_public_clients() -> u8 {
  with Net = PublicClients {} { main() }
}

fn with_public_server(scene: fn()) {
  tokens = "TOKENS=ann:{token("ann")},bo:1234"
  scenarios.run(main_with_public_clients, settings: ["--listen", "127.0.0.1:8090", tokens], scene)
}

// Gives a token on 40 connections within a second, and returns the answers in order.
fn keep_guessing(guess: Str) -> List<Text> {
  tasks.map_index(40, i => {
    _ = tasks.sleep(20ms * i)
    send("guess {i}", "HELLO {guess}").join("\n")
  })
}

test "someone who keeps guessing from a public address is told to try later" {
  with_public_server(() => {
    // Bo's token is too short, so it counts as a wrong guess too.
    answers = keep_guessing(each("wrong", "1234", token("wrong")))
    expect answers.first() == "BYE bad_token" and answers.last() == "BYE try_later"
    expect answers.count(answer => answer == "BYE bad_token") == 30

    // They don't lock out a caller who shares their address.
    expect sign_in("ann", "ann") == ["WELCOME words 0 ann"]
  })
}

test "a caller's mode and pace are their own, and survive a power failure" {
  with_server(() => {
    expect sign_in("ann", "ann") == ["WELCOME words 0 ann"]
    expect send("ann", "MODE sentences\nPACE 90") == ["OK", "OK"]
    power_loss()
    start([])
    expect sign_in("ann again", "ann") == ["WELCOME sentences 90 ann"]
    expect sign_in("bo", "bo") == ["WELCOME words 0 bo"]
  })
}

test "a mistyped line doesn't cost a caller their connection" {
  with_server(() => {
    _ = sign_in("ann", "ann")
    expect send("ann", "MOED keys\nMODE loud\nmode KEYS\r")
      == ["ERR unknown", "ERR bad_argument", "OK"]
  })
}

test "a line that's too long ends the connection, even if it's unfinished" {
  with_server(() => {
    _ = join("ann", "bo")
    expect exchange("ann", "TYPE {"a".repeat(9_000)}{each("", "\n")}") == ["BYE too_long"]
  })
}

test "a line can have 8,192 bytes, and no more" {
  with_server(() => {
    _ = sign_in("ann", "ann")
    expect send("ann", "LIST".pad_end(8_192)) == ["OK"]
    expect send("ann", "LIST".pad_end(8_192) + "\r") == ["OK"]
    expect send("ann", "LIST".pad_end(8_193)) == ["BYE too_long"]
  })
}

test "a line gets the same answer however it ends, and however its last bytes arrive" {
  with_server(() => {
    size = each(4, 8_191, 8_192, 8_193)
    line = "LIST".pad_end(size) + each("\n", "\r\n")
    cut = line.size - each(0..=3)
    _ = sign_in("ann", "ann")
    var replies = exchange("ann", line[..cut])
    if replies.is_empty() { replies = exchange("ann", line[cut..]) }
    expect replies == [if size <= 8_192 { "OK" } else { "BYE too_long" }]
  })
}

test "a shutdown says goodbye, and doesn't wait for a quiet caller" {
  with_server(() => {
    _ = sign_in("ann", "ann")
    since = checkpoint()
    send_sigterm()
    expect since.exit_codes() == [0]
    expect receive("ann") == ["BYE stopping"]
    expect checkpoint().at - since.at < 3000
  })
}

fn main_then_save_a_file() -> u8 {
  code = main()
  io.save("data/transcript", "hi") catch _ { panic("the file wasn't saved") }
  code
}

// The store makes its own files private whatever main does, which test/run.stet checks.
test "any other file that the relay comes to save is private too" {
  tokens = "TOKENS=ann:{token("ann")}"
  scenarios.run(main_then_save_a_file, settings: ["--listen", "127.0.0.1:8090", tokens], () => {
    send_sigterm()
    details =
      scenarios.main_host().run_function(() => file_details.metadata("data/transcript", false))
    expect details?.mode == 0o600
  })
}

// ## Drafts

test "a caller is never timed out, between keys or in the middle of a line" {
  with_server(() => {
    _ = join("ann", "bo")
    expect send("ann", "TYPE h") == ["OK", "DRAFT h"]
    wait(72h, jumps: 10)
    expect exchange("ann", "TYPE ") == []
    wait(72h, jumps: 10)
    expect send("ann", "i") == ["OK", "DRAFT hi"]
  })
}

// Either of these would end a slow typist's call, whatever their connection's own limits are.
expect talk.options.request_read_timeout is none and talk.options.evict_when_full is not :any_idle

test "a client that stops reading has a minute to catch up, and then keeps its draft and its turn" {
  with_server(() => {
    _ = join("ann", "bo")
    _ = send("ann", "HOLD\nTYPE I\nDEFINE a {"x".repeat(1_024)}")
    _ = write_bytes("ann", "LIST\n".repeat(200), 0s)
    wait(55s)
    expect receive("ann").count(line => line == "OK") == 200

    _ = write_bytes("ann", "LIST\n".repeat(200), 0s)
    wait(3m)
    expect write_bytes("ann", "", 1s).is_closed()
    _ = sign_in("tablet", "ann")
    expect send("tablet", "CALL bo") == ["OK", "DRAFT I", "TURN yours", "PARTNER away"]
  })
}

// ## Peeking

test "PEEK needs a call and no argument, and doesn't show the caller's own draft" {
  with_server(() => {
    start_call("sentences")
    expect send("bo", "PEEK\nPEEK 1") == ["SOFAR ", "OK", "ERR bad_argument"]
    expect send("bo", "TYPE Hi\npeek") == ["OK", "DRAFT Hi", "SOFAR ", "OK"]
    _ = sign_in("cy", "cy")
    expect send("cy", "PEEK") == ["ERR no_call"]
  })
}

test "a peek shows an unfinished sentence, which still comes later, and its writer isn't told" {
  with_server(() => {
    start_call("sentences")
    _ = send("ann", "AUTOHOLD on\nTYPE Help me!")
    expect receive("bo") == ["TURN wait", "PARTNER typing"]
    for _ in 0..2 { expect send("bo", "PEEK") == ["SOFAR Help me!", "OK"] }
    expect receive("ann") == []
    _ = send("ann", "SEND")
    expect heard("bo") == ["TEXT Help me!", "END 1"]
    expect send("bo", "PEEK") == ["SOFAR ", "OK"]
  })
}

test "a peek shows the draft from its start, and there's no FIX for what was only peeked at" {
  with_server(() => {
    start_call("sentences")
    _ = send("ann", "TYPE Hello. My red")
    expect heard("bo") == ["TEXT Hello. "]
    expect send("bo", "PEEK") == ["SOFAR Hello. My red", "OK"]
    _ = send("ann", "BACKWORD\nTYPE blue coat. ")
    expect receive("bo") == ["TEXT My blue coat. "]
  })
}

test "a peek shows a short form as it was typed, until its word ends" {
  with_server(() => {
    start_call("sentences")
    _ = send("ann", "DEFINE pls please\nTYPE Tea pls")
    expect send("bo", "PEEK") == ["PARTNER typing", "SOFAR Tea pls", "OK"]
    _ = send("ann", "TYPE  ")
    expect send("bo", "PEEK") == ["SOFAR Tea please ", "OK"]
  })
}

test "a peek comes at once, uses none of the pace, and leaves out a message that's on its way" {
  with_server(() => {
    start_call("sentences")
    _ = send("bo", "PACE 60")
    typed_at = checkpoint().at
    _ = send("ann", "TYPE One. Two.\nSEND\nTYPE Thr")
    expect heard("bo") == ["TEXT One. "]
    wait(1s)
    expect send("bo", "PEEK") == ["SOFAR Thr", "OK"]

    rest = scenarios.write_bytes_until("bo", "", 10s, reply => not reply.bytes().is_empty())
    expect rest.bytes() == "TEXT Two.\nEND 1\n" and 5_000 <= checkpoint().at - typed_at <= 5_200
  })
}

test "a peek shows only the open call's draft, even if its writer hasn't come back after a crash" {
  with_server(() => {
    start_call("sentences")
    _ = send("ann", "TYPE For Bo\nCALL cy\nTYPE For Cy")
    crash()
    for name in ["bo", "cy"] { _ = join(name, "ann") }
    expect send("bo", "PEEK") == ["SOFAR For Bo", "OK"]
    expect send("cy", "PEEK") == ["SOFAR For Cy", "OK"]
    _ = send("cy", "CALL bo")
    expect send("cy", "PEEK") == ["SOFAR ", "OK"]
  })
}

test "a peek shows the holder nothing until their turn ends, however they took it" {
  with_server(() => {
    start_call("sentences")
    _ = send("ann", "TYPE Help")
    expect send("bo", each("HOLD", "AUTOHOLD on\nTYPE I")).has("TURN yours")
    expect send("bo", "PEEK") == ["SOFAR ", "OK"]
    _ = send("ann", "TYPE  me!\nSEND\nTYPE Now")
    expect send("bo", "PEEK") == ["SOFAR ", "OK"]
    expect send("bo", "LISTEN\nPEEK") == ["OK", "TEXT Help me!", "END 2", "SOFAR ", "OK"]

    crash()
    _ = join("bo", "ann")
    expect send("bo", "PEEK") == ["SOFAR ", "OK"]
    expect send("bo", "RELEASE\nPEEK") == ["OK", "TURN open", "SOFAR Now", "OK"]
  })
}

test "a holder isn't warned of a change to text that they only peeked at" {
  with_server(() => {
    start_call("sentences")
    _ = send("ann", "TYPE Take 10")
    expect send("bo", "PEEK\nHOLD").has("SOFAR Take 10")
    _ = send("ann", "BACK")
    expect receive("bo") == []
  })
}

test "a peek that races with SEND shows the whole draft or nothing, and the message comes once" {
  with_server(() => {
    start_call("sentences")
    _ = send("ann", "TYPE Help me!")
    (_, bo) =
      simulate(only: [], () => tasks.all(() => send("ann", "SEND"), () => send("bo", "PEEK")))
    expect bo.filter(line => line.starts_with("SOFAR")) is ["SOFAR Help me!" | "SOFAR "]
    expect spoken(bo) + heard("bo") == ["TEXT Help me!", "END 1"]
  })
}

// Plays a call in which each caller gives several commands without waiting for the replies. Returns
// all that the two of them get after each burst. `extra` goes before every command.
fn play_bursts(bo_pace: Int, extra: Str) -> List<Text> {
  bursts = [
    ("bo", "PACE {bo_pace}"),
    ("ann", "TYPE One. Two.\nSEND\nTYPE Take 10. Th"),
    ("bo", "AUTOHOLD on\nTYPE So "),
    ("ann", "CLEAR\nTYPE Take 1.\nSEND\nTYPE Now.\nSEND\nKNOCK\nHOLD\nTYPE Or"),
    ("bo", "LISTEN\nGOT 4\nSEND"),
    ("ann", "CALL bo\nGOT 3\nCALL cy\nCALL bo\nRELEASE"),
  ]

  var received = List<Text>()
  with_server(() => {
    start_call("sentences")
    for (name, burst) in bursts {
      replies = exchange(name, burst.lines().map(line => "{extra}{line}\n").join(""))
      received.push(replies.join("\n"))
      received.push(receive(if name == "ann" { "bo" } else { "ann" }).join("\n"))
      wait(2s)
    }
  })

  received
}

fn without_peeks(output: Str) -> Text {
  var lines = output.lines()
  while lines.find_where(line => line.starts_with("SOFAR ")) is some(at) {
    expect lines[at + 1] == "OK"
    lines.remove_range(at, at + 2)
  }

  lines.join("\n")
}

test "apart from its answer, both get the same lines with a peek before every command as with none" {
  pace = each(0, 60)
  expect play_bursts(pace, "PEEK\n").map(output => without_peeks(output)) == play_bursts(pace, "")
}

// Ann sends three messages. In one write, Bo then opens the call, gives `extra` and confirms the
// second. Returns what he gets once the call has opened.
fn confirm_early_after(extra: [u8]) -> Text {
  start_call("words")
  _ = send("ann", "TYPE a\nSEND\nTYPE b\nSEND\nTYPE c\nSEND")
  _ = receive("bo")
  lines = exchange("bo", concat(["CALL ann\n", extra, "GOT 2\n"]))
  expect lines[..4] == ["OK", "DRAFT ", "TURN open", "PARTNER here"]
  lines[4..].join("\n")
}

test "a peek lets no more of a backlog through, however it's spelled and even if it's refused" {
  with_server(() => {
    (peek, answer) = each(
      ("", ""),
      ("PEEK\n", "SOFAR \nOK\n"),
      ("peek\n", "SOFAR \nOK\n"),
      ("PEEK 1\n", "ERR bad_argument\n"),
    )

    expect confirm_early_after(peek)
      == "TEXT a\nEND 1\n{answer}ERR not_delivered\nTEXT b\nEND 2\nTEXT c\nEND 3"
  })
}

test "a line with a broken character is a peek only if its first word is PEEK" {
  with_server(() => {
    expect confirm_early_after(concat(["PEEK ", "é".bytes[..1], "\n"]))
      == "TEXT a\nEND 1\nERR bad_argument\nERR not_delivered\nTEXT b\nEND 2\nTEXT c\nEND 3"
  })

  with_server(() => {
    expect confirm_early_after(concat(["PEEK", "é".bytes[..1], "\n"]))
      == "TEXT a\nEND 1\nERR bad_argument\nTEXT b\nEND 2\nOK\nTEXT c\nEND 3"
  })
}

test "a peek is answered even if the line behind it is unfinished or too long, and text keeps coming" {
  with_server(() => {
    start_call("sentences")
    expect exchange("bo", "PEEK\nPE") == ["SOFAR ", "OK"]
    _ = send("ann", "TYPE Hi. I")
    expect heard("bo") == ["TEXT Hi. "]
    expect send("bo", "EK\n{"PEEK".pad_end(8_193)}") == ["SOFAR Hi. I", "OK", "BYE too_long"]
  })
}

test "a connection that's replaced while it's stuck on peeks doesn't act on the line behind them" {
  with_server(() => {
    start_call("sentences")
    _ = send("ann", "TYPE {"a".repeat(4_096)}")
    _ = write_bytes("bo", "PEEK\n".repeat(100) + "TYPE x\n", 0s)
    wait(1s)
    _ = sign_in("tablet", "bo")
    expect receive("bo").last() == "BYE replaced"
    expect send("tablet", "CALL ann") == ["OK", "DRAFT ", "TURN open", "PARTNER typing"]
  })
}

// ## Abbreviations

test "a reader of words gets only the expansion, and a reader of keys a correction" {
  with_server(() => {
    start_call("words")
    _ = send("ann", "DEFINE u you\nTYPE u")
    expect send("ann", "TYPE  ") == ["OK", "DRAFT you "]
    expect send("bo", "MODE keys") == ["PARTNER typing", "TEXT you ", "OK"]

    _ = send("ann", "TYPE u")
    expect heard("bo") == ["TEXT u"]
    expect spoken(send("ann", "SEND")) == ["SAID 1 you you"]
    expect heard("bo") == ["FIX u\ty", "TEXT o", "TEXT u", "END 1"]
  })
}

test "abbreviations are personal, and can be listed, avoided and forgotten" {
  with_server(() => {
    start_call("sentences")
    expect send("bo", "DEFINE u you\nDEFINE gp my doctor\nDEFINE x\nLIST")
      == ["OK", "OK", "ERR bad_argument", "DEFINED gp my doctor", "DEFINED u you", "OK"]
    expect send("ann", "LIST\nTYPE u ") == ["OK", "OK", "DRAFT u "]
    expect send("bo", "VERBATIM u \nFORGET gp\nTYPE gp u ").last() == "DRAFT u gp you "
  })
}

test "two callers can have the same short form, and each defines and forgets only their own" {
  with_server(() => {
    start_call("words")
    _ = send("ann", "DEFINE gp my doctor")
    _ = send("bo", "DEFINE gp grandpa")
    expect send("ann", "LIST\nFORGET gp\nLIST") == ["DEFINED gp my doctor", "OK", "OK", "OK"]
    expect send("bo", "LIST\nTYPE gp ") == ["DEFINED gp grandpa", "OK", "OK", "DRAFT grandpa "]
  })
}

// Returns the draft that Ann gets by typing `text` on an empty one.
fn draft_from(text: Str) -> Text? {
  (try send("ann", "CLEAR\nTYPE {text}").last()).strip_prefix("DRAFT ")
}

test "a short form's capital doesn't change a dose" {
  with_server(() => {
    micro = each("\u{b5}", "\u{3bc}")
    _ = join("ann", "bo")
    _ = send("ann", "DEFINE mcg {micro}g\nDEFINE u you\nDEFINE dose 5 mg")
    expect draft_from("50 Mcg ") == "50 {micro}g "
    expect draft_from("U Dose ") == "You 5 mg "
  })
}

test "no unit but µ is spared a short form's capital, as README.md says" {
  with_server(() => {
    start_call("words")
    _ = send("ann", "DEFINE mil mg")
    expect draft_from("50 Mil ") == "50 Mg " and draft_from("50 mil ") == "50 mg "
  })
}

test "a short form's capital passes an opening quote, but not an apostrophe or a brace" {
  with_server(() => {
    start_call("words")
    _ = send("ann", "DEFINE tw ’twas\nDEFINE nm \{name}\nDEFINE ys “yes”")
    expect draft_from("Tw Nm Ys ") == "’twas \{name} “Yes” "
  })
}

test "a short form's capital is neither lost nor taken for another letter's" {
  with_server(() => {
    _ = join("ann", "bo")
    _ = send(
      "ann",
      "DEFINE qt ¿qué tal?\nDEFINE iy iyiyim\nDEFINE μπ μπορώ\nDEFINE ışk ışığı kapat",
    )
    expect draft_from("Qt ") == "¿Qué tal? " and draft_from("qt ") == "¿qué tal? "
    expect draft_from("İy ") == "İyiyim " and draft_from("Iy ") == "Iyiyim "
    expect draft_from("Μπ ") == "Μπορώ "
    expect draft_from("Işk ") == "Işk "
  })
}

test "a short form can't have a half-width stop or pause, but can have a full-width point" {
  with_server(() => {
    start_call("words")
    expect send("ann", "DEFINE a｡b x\nDEFINE a､b x\nDEFINE １．５ 一錠半")
      == ["ERR bad_argument", "ERR bad_argument", "OK"]
    expect draft_from("１．５ ") == "一錠半 "
  })
}

test "a blank braille cell is a space in text, but doesn't separate the parts of a command" {
  with_server(() => {
    cell = "\u{2800}"
    start_call_with_abbreviations()
    _ = send("ann", "TYPE ⠓⠊{cell}⠃⠕{cell}")
    expect heard("bo") == ["TEXT ⠓⠊{cell}", "TEXT ⠃⠕{cell}"]
    expect send("ann", "BACKWORD") == ["OK", "DRAFT ⠓⠊{cell}"]
    expect send("ann", "CLEAR\nTYPE {cell}{cell}\nSEND").last() == "ERR empty"
    expect send("ann", "CLEAR\nTYPE ms{cell}").last() == "DRAFT my sister{cell}"
    expect send("ann", "TYPE{cell}a\nDEFINE u{cell}you\nSEND {cell}")
      == ["ERR unknown", "ERR bad_argument", "ERR bad_argument"]
  })
}

test "a very long word can be typed" {
  with_server(() => {
    _ = join("ann", "bo")
    word = "a".repeat(4_095)
    expect send("ann", "TYPE {word} \nTYPE b") == ["OK", "DRAFT {word} ", "ERR too_long"]
    expect send("ann", "CLEAR\nTYPE {"b".repeat(8_185)} ").last() == "ERR too_long"
  })
}

// ## Settled text

fn start_call_with_abbreviations() {
  start_call("words")
  _ = send("ann", "DEFINE mum my mum\nDEFINE ms my sister")
}

test "an expansion isn't expanded again, unless its word is typed afresh" {
  with_server(() => {
    start_call_with_abbreviations()
    expect send("ann", "TYPE Ring mum \nBACK\nTYPE . ").last() == "DRAFT Ring my mum. "
    expect send("ann", "CLEAR\nTYPE mum \nBACK 2\nTYPE m ").last() == "DRAFT my mum "
    expect send("ann", "BACKWORD\nTYPE mum ").last() == "DRAFT my my mum "
  })
}

test "verbatim text is sent as it was given, even after a crash, and the next draft is fresh" {
  with_server(() => {
    start_call_with_abbreviations()
    _ = send("ann", "VERBATIM I have ms")
    crash()
    _ = join("ann", "bo")
    expect spoken(send("ann", "SEND")) == ["SAID 1 I have ms"]
    expect spoken(send("ann", "TYPE ms\nSEND")) == ["SAID 2 my sister"]
  })
}

test "verbatim text stays settled through the other person's edits and turn, and a crash" {
  with_server(() => {
    start_call("words")
    _ = send("bo", "DEFINE ms my sister\nVERBATIM I have ms")
    _ = send("ann", "TYPE Oh\nHOLD\nRELEASE")
    crash()
    _ = join("bo", "ann")
    expect send("bo", "SEND") == ["OK", "DRAFT ", "SAID 2 I have ms"]
  })
}

test "a short form is expanded only if none of it is settled" {
  with_server(() => {
    start_call_with_abbreviations()
    expect send("ann", "VERBATIM (\nTYPE ms) ").last() == "DRAFT (my sister) "
    expect send("ann", "CLEAR\nTYPE msx \nBACK 2\nTYPE  ").last() == "DRAFT my sister "
    expect send("ann", "CLEAR\nVERBATIM m\nTYPE s ").last() == "DRAFT ms "
  })
}

// ## Presence

test "a caller is told when the other person comes, types and goes" {
  with_server(() => {
    expect join("bo", "ann") == ["OK", "DRAFT ", "TURN open", "PARTNER away"]
    expect join("ann", "bo").has("PARTNER here")
    expect receive("bo") == ["PARTNER here"]
    _ = send("ann", "TYPE h")
    expect receive("bo") == ["PARTNER typing"]
    _ = send("ann", "CALL cy")
    expect receive("bo") == ["PARTNER away"]
    _ = send("ann", "CALL bo")
    expect receive("bo") == ["PARTNER typing"]
    close("ann")
    expect receive("bo") == ["PARTNER away"]
  })
}

test "a new connection takes over from an old one, whose end then changes nothing" {
  with_server(() => {
    start_call("words")
    _ = send("ann", "HOLD\nTYPE I")
    _ = sign_in("tablet", "ann")
    expect send("tablet", "CALL bo") == ["OK", "DRAFT I", "TURN yours", "PARTNER here"]
    expect receive("ann") == ["BYE replaced"]
    wait(10s)
    expect receive("bo").last() == "PARTNER typing"
  })
}

test "a connection that's replaced while its output is stuck doesn't act on its late input" {
  with_server(() => {
    start_call("keys")
    _ = send("ann", "TYPE {"a".repeat(4_096)}\nSEND")
    _ = receive("bo")

    // Each CALL sends the message again, and Bo reads none of it, so the relay stops partway.
    _ = write_bytes("bo", "CALL ann\nTYPE x\n".repeat(20), 0s)
    wait(1s)
    _ = sign_in("tablet", "bo")
    draft = send("tablet", "CALL ann").first_where(line => line.starts_with("DRAFT"))
    expect draft is some(line) and line.starts_with("DRAFT x") and line.count("x") < 20

    expect receive("bo").last() == "BYE replaced"
    expect receive("tablet") == []
    close("ann")
    expect receive("tablet") == ["PARTNER away"]
  })
}

test "a connection that's stuck on a long reply doesn't keep a new one waiting" {
  with_server(() => {
    _ = send("ann", "HELLO {token("ann")}\nDEFINE a {"x".repeat(1_024)}")
    _ = write_bytes("ann", "LIST\n".repeat(200), 0s)
    wait(1s)
    expect sign_in("tablet", "ann") == ["WELCOME words 0 ann"]
  })
}

test "a key that races with a new connection is either in its first DRAFT, or has no effect" {
  with_server(() => {
    _ = join("ann", "bo")
    _ = exchange("tablet", "HEL")
    (_, lines) = simulate(
      only: [],
      () => tasks.all(
        () => send("ann", "TYPE x"),
        () => send("tablet", "LO {token("ann")}\nCALL bo"),
      ),
    )

    expect (lines + receive("tablet")).count(line => line.starts_with("DRAFT")) == 1
  })
}
