const ann = Seat.of("ann", "bo")
const bo = Seat.of("bo", "ann")

expect max_kept_messages == 1_000 and max_abbreviations == 1_000  // as NOTES.md says

test "a full call refuses a message and keeps its draft, until both sides confirm one" {
  var state = State {}
  for _ in 0..max_kept_messages { state.send(ann, "hi") }
  state.set_draft(bo, Draft { text: "mine" })
  expect state.send(bo, "mine") fails :full
  expect state.draft(bo).text == "mine"
  expect state.send(Seat.of("ann", "bob"), "another call") succeeds

  state.confirm(bo, 1)
  expect state.send(bo, "mine") fails :full
  state.confirm(ann, 1)
  expect state.send(bo, "mine") succeeds
}

// Returns whether the rules allow this edit to a call whose one message only Ann has confirmed.
fn is_allowed(make_edit: fn(edit State)) -> Bool {
  var before = State {}
  before.send(ann, "hi")
  before.confirm(ann, 1)

  var after = copy before, tx = saved_state.fake_tx("", Moment.epoch())
  make_edit(edit after)
  saved_state.run_rules(before, after, edit tx)
  tx.broken_rule is none
}

test "the store refuses to lose or to change a message that someone still needs" {
  key = message_key(ann.key, 1)
  expect is_allowed(state => state.confirm(bo, 1))
  expect not is_allowed(state => state.messages.remove(key))
  expect not is_allowed(state => state.messages.put(key, Message { author: :first, text: "ho" }))
}

test "the store refuses a send that saves no message, or saves it where no reader would get it" {
  message = Message { author: bo.side, text: "ho" }
  expect is_allowed(state => state.send(bo, "ho"))
  expect not is_allowed(state => state.change_call(bo.key, call => { _ = call.send(bo.side) }))
  expect not is_allowed(state => state.messages.put(message_key(bo.key, each(0, 2)), message))
  expect not is_allowed(state => {
    state.send(ann, "hi")
    state.messages.put(message_key(bo.key, 2), message)
  })
}

test "held replies can't stop the holder from sending, and turns don't get around the limit" {
  var state = State {}
  state.ask_for_turn(ann)
  for _ in 0..max_kept_messages { state.send(bo, "hurry up") }
  expect state.send(ann, "at last") succeeds
  expect state.message_after(ann.key, 0) == (1, Message { author: :first, text: "at last" })

  state.ask_for_turn(ann)
  expect state.send(ann, "again") fails :full
}

test "someone with a full list of abbreviations can still change one" {
  var state = State {}
  for i in 0..max_abbreviations { state.define("ann", "a{i}", "word") }
  expect state.define("ann", "new", "word") fails :full
  expect state.define("ann", "a0", "other") succeeds
  expect state.define(each("an", "anna"), "new", "word") succeeds
}
