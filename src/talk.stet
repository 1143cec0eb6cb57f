// Handles one connection. A request gets its `OK` only once what it changed is on disk.
import error
import net
import server/auth_throttle
import server/config
import server/listener
import server/rules
import ./commands
import ./presence { Permit, Presence, Ticket }
import ./protocol
import ./refusal { Refusal }
import ./session { ReplyLine, Session }
import ./state { database }

const min_token_size = 16
const max_hello_size = 512
const max_line_size = 8_192

pub const options: listener.Options = listener.Options {
  shutdown_timeout: 4s,
  files_per_connection: 0,
}

spec fn has_signed_in_as(name: Str) -> Bool {
  any auth_throttle.verify_token_text(_, token, _) returned answer {
    answer is :valid(caller) and caller == name and token.size >= 16
  }
}

pub fn handle_connection(edit connection: listener.Connection, tokens: config.Tokens) {
  // Whatever is shown or changed is for the caller whose token this connection gave, and that token
  // isn't a short one.
  claim before Presence.enter(entering) { has_signed_in_as(entering) }
  claim before Session.welcome(welcomed, _) { has_signed_in_as(welcomed.name) }
  claim before Session.view(reader, _, _) { has_signed_in_as(reader.name) }
  claim before Session.accept(asker, _, _, _) { has_signed_in_as(asker.name) }
  claim before Session.text_of(asker, _, _) { has_signed_in_as(asker.name) }
  claim before commands.run(_, command) {
    any auth_throttle.verify_token_text(_, _, _) returned answer {
      answer is :valid(caller) and command.is_from(caller)
    }
  }

  // Once a caller has signed in, no wait for their input has a time limit that would end the call.
  claim before listener.Connection.wait_for_more_input_or(signed_in, _, _, _) {
    signed_in.idle_timeout == forever and signed_in.read_timeout == forever
  }

  name = sign_in(edit connection, tokens) else return

  // One letter can take minutes, so silence never ends a call, even in the middle of a line. TCP
  // keepalive still drops a link that's dead.
  connection.idle_timeout = forever
  connection.read_timeout = forever

  prove has_signed_in_as(name)
  ticket = Presence.enter(name)

  // The connection that this replaces may have a key on its way to the disk. A client that was
  // shown its draft without that key would send it again, and it would be typed twice.
  if not Presence.request_ended().wait_until(test: () => not Presence.is_busy(name)) { return }

  var session = Session(name)
  connection.send(session.welcome(database.state()))
  converse(edit connection, edit session, ticket, tokens) catch error.Error(failure) {
    // The change may have been saved or not, so the requests that follow it mustn't run.
    Log.line("the store failed: {failure}")
    connection.send("BYE down\n")
  }
}

fn converse(
  edit connection: listener.Connection,
  edit session: Session,
  ticket: Ticket,
  tokens: config.Tokens,
) {
  loop {
    standing = Presence.standing(ticket.name, ticket.id)
    if standing is :replaced { return connection.send("BYE replaced\n") }

    view = session.view(database.state(), standing is :with_partner)
    now = Clock.monotonic()
    connection.send(session.catch_up(view, now))
    connection.mark_idle()

    // Wait for a request, a save that matters here, a change of presence, or the end of a pause.
    news = database.watch(state => session.view(state, standing is :with_partner) != view)
    Presence.set_waker(ticket.name, ticket.id, news.key)
    timeout = session.paused_until(view, now).map(end => end - Clock.monotonic()) else forever
    cause = connection.wait_for_more_input_or(
      news.key,
      timeout,
      () => news.is_due() or Presence.standing(ticket.name, ticket.id) != standing,
    )

    if cause is :input { answer_input(edit connection, edit session, ticket, tokens) }
  }
}

// Each pass of `converse` sends one more message of a backlog, and then answers one command. If a
// peek used up a pass, the command behind it would come one message later, and a GOT could get a
// different answer. A peek has to change nothing, so it shares a pass with the next command.
fn answer_input(
  edit connection: listener.Connection,
  edit session: Session,
  ticket: Ticket,
  tokens: config.Tokens,
) {
  while answer_line(edit connection, edit session, ticket, tokens) is :answered(some(:peek)) {
    connection.mark_idle()
  }
}

type LineOutcome =
  | answered(protocol.Verb?)  // with OK or ERR
  | unfinished                // The rest of the line has yet to arrive.
  | replaced                  // A newer connection has taken over, so this one's input is ignored.
  | replaced_during_reply     // A newer connection has removed what the reply was to show.

fn answer_line(
  edit connection: listener.Connection,
  edit session: Session,
  ticket: Ticket,
  tokens: config.Tokens,
) -> LineOutcome {
  permit = Presence.begin_request(ticket.name, ticket.id) else return :replaced
  line = take_line(edit connection) else return :unfinished
  input = protocol.split(line)
  reply = respond(edit session, permit, input, tokens) catch Refusal(reason) {
    [:plain("ERR {reason.name}")]
  }

  for part in reply {
    text = session.text_of(database.state(), part) else return :replaced_during_reply
    connection.send(text)
  }

  :answered(input.verb)
}

// Returns the next line if all of it has arrived. It never waits for the rest, since text has to
// keep flowing to a caller who is partway through a line.
fn take_line(edit connection: listener.Connection) -> List<u8>? {
  (start, rest) = connection.buffered().cut('\n')
  line = copy (start.strip_suffix("\r") else start)
  if line.size > max_line_size { fail listener.EndReason.too_long }
  if rest is none { return none }
  connection.skip(start.size + 1)
  line
}

// Returns the caller's name, or tells them why they can't come in.
fn sign_in(edit connection: listener.Connection, tokens: config.Tokens) -> Text? {
  connection.mark_idle()
  line = connection.read_line(max_hello_size)
  token = protocol.parse_hello(line) else {
    connection.send("BYE say_hello\n")
    return none
  }

  match check_token(connection.socket, token, tokens) {
    :valid(name) => return name
    :invalid => connection.send("BYE bad_token\n")
    :try_later => connection.send("BYE try_later\n")
  }

  none
}

// A short token is never looked up, so its answer can't show whether it's listed.
fn check_token(socket: net.Conn, token: Str, tokens: config.Tokens) -> auth_throttle.Outcome<Text> {
  if token.size >= min_token_size
      and auth_throttle.verify_token_text(socket, token, tokens) is :valid(name) {
    return :valid(name)
  }

  // This counts a wrong guess against the address, which the call above doesn't for a long token.
  auth_throttle.attempt<Text>(auth_throttle.from_conn(socket), () => none)
}

// The permit ends with this call, so a client that's slow to read its reply holds nobody up.
fn respond(
  edit session: Session,
  take permit: Permit,
  input: protocol.Input,
  tokens: config.Tokens,
) -> List<ReplyLine> {
  claim before commands.run(_, command) { command.is_from(old session.name) }

  match session.accept(database.state(), input.parse(), name => tokens.has(name)) {
    :reply(lines) => lines
    :opened_call(partner, reply) => {
      Presence.open_call(permit.name, permit.id, partner)
      reply
    }
    :save(command) => {
      reply = database.change(rules.no_caller(), (state, tx) => {
        // GOT is how room is made, and held replies can't be confirmed until they're freed.
        if command is :confirm(_, _) | :release(_) | :listen(_) { tx.allow_when_full() }
        commands.run(edit state, command)
      })

      [:plain(reply)]
    }
  }
}

// The listener calls this whenever a connection ends, unless handle_connection returned normally.
pub fn send_goodbye(socket: net.Conn, reason: listener.EndReason) {
  match reason {
    :full => _ = Net.write(socket, "BYE full\n")
    :draining => _ = Net.write(socket, "BYE stopping\n")
    :too_long => _ = Net.write(socket, "BYE too_long\n")
    :idle => _ = Net.write(socket, "BYE say_hello\n")  // Only a stranger is ever timed out.
    :stopped(_) | :closed | :aborted => {}
  }
}
