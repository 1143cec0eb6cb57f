// Who is connected, and which call they have open. None of this is saved.
must only panic explicitly  // A panic here would end every call.

import tasks

pub shared port Presence = Roster {
  enter,
  leave,
  open_call,
  set_waker,
  standing,
  begin_request,
  end_request,
  is_busy,
  request_ended,
}

// `waker` is what the connection's task is now waiting on.
data Entry { id: Int, partner: Text? = none, waker: tasks.Notify? = none }

// Each caller has one entry, which belongs to their newest connection.
pub type Roster {
  by_name: Map<Text, Entry> = Map(),
  last_id: Int = 0,
  busy: Set<Text> = Set(),  // those who have a request under way, perhaps on an earlier connection
  on_request_end: tasks.Notify,
}

pub fn Roster.new() -> Roster { Roster { on_request_end: tasks.Notify.new() } }

// A connection's claim on its caller's entry. However the connection ends, the cleanup runs.
pub unique type Ticket { pub readonly name: Text, pub readonly id: Int }
  cleanup Presence.leave(name, id)

// Lets a connection act on one request. Only a caller's newest connection can get one.
pub unique type Permit { pub readonly name: Text, pub readonly id: Int }
  cleanup Presence.end_request(name)

pub type Standing = replaced | alone | with_partner

// Takes over from any earlier connection, which may be dead without anyone knowing yet.
pub fn Roster.enter(edit self, name: Str) -> Ticket {
  claim every id: Int { (@standing(name, id) is :replaced) == (id != result.id) }

  @wake_caller_and_partner(name)
  @last_id +%= 1
  @by_name[name] = Entry { id: @last_id }
  Ticket { name, id: @last_id }
}

pub fn Roster.leave(edit self, name: Str, id: Int) {
  if not @is_newest(name, id) { return }
  @wake_caller_and_partner(name)
  @by_name.swap_remove(name)
}

pub fn Roster.open_call(edit self, name: Str, id: Int, partner: Str) {
  if not @is_newest(name, id) { return }
  @wake_caller_and_partner(name)
  if edit @by_name.get(name) is some(entry) { entry.partner = partner }
  @wake(partner)
}

pub fn Roster.set_waker(edit self, name: Str, id: Int, waker: tasks.Notify) {
  if edit @by_name.get(name) is some(entry) and entry.id == id { entry.waker = waker }
}

pub fn Roster.standing(self, name: Str, id: Int) -> Standing {
  if not @is_newest(name, id) { return :replaced }
  partner = @partner_of(name) else return :alone
  if @partner_of(partner) == name { :with_partner } else { :alone }
}

pub fn Roster.begin_request(edit self, name: Str, id: Int) -> Permit? {
  claim (result is none) == ((old self).standing(name, id) is :replaced)
  claim result is none or @is_busy(name)

  if not @is_newest(name, id) { return none }
  @busy.add(name)
  Permit { name, id }
}

pub fn Roster.end_request(edit self, name: Str) {
  @busy.swap_remove(name)
  @on_request_end.wake_all()
}

pub fn Roster.is_busy(self, name: Str) -> Bool { @busy.has(name) }

pub fn Roster.request_ended(self) -> tasks.Notify { @on_request_end }

fn Roster.is_newest(self, name: Str, id: Int) -> Bool { @by_name.get(name)?.id == id }

fn Roster.partner_of(self, name: Str) -> Text? { (try @by_name.get(name)).partner }

fn Roster.wake_caller_and_partner(self, name: Str) {
  @wake(name)
  if @partner_of(name) is some(partner) { @wake(partner) }
}

fn Roster.wake(self, name: Str) {
  if @by_name.get(name) is some(entry) and entry.waker is some(waker) { waker.wake_all() }
}
