// Puts one adapter's datagrams back in order, drops the copies, and says where some were lost.
import server/store
import ./datagram { Checkpoint, Datagram }
import ./terms { Millis, Name }

// A missing datagram is given up for lost after this long, or once more than `max_held` later ones
// are waiting for it. A new session waits in the same way, since it may have overtaken the end of
// the old one.
const reorder_wait = 2s
const max_held = 64

// Stragglers from an ended session are ignored for this long. It isn't forever, since a stray
// datagram may have ended a session that's really still going.
const straggler_wait = 1m
const max_ended_sessions = 16

pub type Event =
  | checkpoint(firmware: Name, checkpoint: Checkpoint)
  | idle(Millis)
  | gap(lost: Int)
  | new_session(u32)  // There may be a gap here too, and the adapter's clock starts again.

data Held { datagram: Datagram, until: Moment }
data EndedSession { session: u32, until: Moment }

pub type Sequencer {
  session: u32,
  next: Int = 0,
  held: List<Held> = [],  // These are in the order that they came.
  ended: List<EndedSession> = [],
  pub readonly gaps: Int = 0,
  pub readonly stale: Int = 0,  // Datagrams that came twice, or too late to use.
}

pub Sequencer is store.Row

pub fn Sequencer.new(session: u32) -> Sequencer { Sequencer { session } }

// When `release` next has to be called, if no datagram comes first.
pub fn Sequencer.due(self) -> Moment? { @held.map(held => held.until).min() }

pub fn Sequencer.held_datagrams(self) -> List<Datagram> { @held.map(held => held.datagram) }

pub fn Sequencer.held_firmwares(self) -> Set<Name> {
  Set.of(@held.map(held => held.datagram.firmware))
}

// Returns the events that are now in order.
pub fn Sequencer.receive(edit self, received: Datagram, now: Moment) -> List<Event> {
  // Each checkpoint comes once and in order, and every jump in their numbers is a gap.
  spec is_straggler =
    (old @ended).any(ended => ended.session == received.session and now < ended.until)
  spec usable = (old self).waiting() + if is_straggler { [] } else { [received] }
  claim @accounts_for(usable, (old self).position(), result)

  // While there's room, nothing is given up, and this datagram can wait for two seconds.
  claim if old @held.size < 64 { gives_up_nothing(result) }
  claim every held in @held { (old @held).has(held) or held.until == now + 2s }

  @ended.retain(ended => now < ended.until)
  if @ended.any(ended => ended.session == received.session) or @is_holding(received) {
    @stale += 1
    return []
  }

  @held.push(Held { datagram: received, until: now + reorder_wait })
  var events = List<Event>()
  while @has_one_in_order() or @held.size > max_held {
    invariant if old @held.size < 64 { @held.size <= 64 and gives_up_nothing(events) }

    @move_on(now, edit events)
  }

  events
}

// Gives up on datagrams that are overdue, and returns the events that were waiting for them.
pub fn Sequencer.release(edit self, now: Moment) -> List<Event> {
  claim @accounts_for((old self).waiting(), (old self).position(), result)
  claim if (old @held).all(held => now < held.until) { gives_up_nothing(result) }
  claim every held in @held { now < held.until and (old @held).has(held) }

  var events = List<Event>()
  while @has_one_in_order() or @held.any(held => held.until <= now) { @move_on(now, edit events) }

  events
}

fn Sequencer.is_holding(self, received: Datagram) -> Bool {
  @held.any(held => held.datagram == received)
}

fn Sequencer.has_one_in_order(self) -> Bool {
  @held.any(held => held.datagram.session == @session and held.datagram.sequence <= @next)
}

// Delivers the earliest datagram of this session, or if none is held, begins the next session.
fn Sequencer.move_on(edit self, now: Moment, edit events: List<Event>) {
  claim every datagrams: List<Datagram>, from: Position {
    if (old self).accounts_for(datagrams, from, old events) {
      @accounts_for(datagrams, from, events)
    }
  }

  claim if (old self).has_one_in_order() and gives_up_nothing(old events) {
    gives_up_nothing(events)
  }

  claim @held.size <= old @held.size and every held in @held { (old @held).has(held) }

  match @find_earliest() {
    some(position) => @deliver(@held.remove(position).datagram, edit events)
    none => @begin_session(@held[0].datagram.session, now, edit events)
  }
}

fn Sequencer.find_earliest(self) -> Int? {
  position =
    try @held.find_min_by(held => (held.datagram.session != @session, held.datagram.sequence))
  if @held[position].datagram.session == @session { position } else { none }
}

fn Sequencer.begin_session(edit self, session: u32, now: Moment, edit events: List<Event>) {
  if @ended.size >= max_ended_sessions { _ = @ended.remove(0) }
  @ended.push(EndedSession { session: @session, until: now + straggler_wait })
  @session = session
  @next = 0
  events.push(:new_session(session))
}

fn Sequencer.deliver(edit self, first: Datagram, edit events: List<Event>) {
  claim @next == max(old @next, end_of(first))
  claim every datagrams: List<Datagram>, from: Position {
    if follow(from, old events, datagrams) == some((old self).position())
        and is_earliest(first, (old self).position(), datagrams) {
      follow(from, events, datagrams) == some(@position())
    }
  }

  if first.sequence > @next {
    events.push(:gap(first.sequence - @next))
    @gaps += 1
    @next = first.sequence
  }

  already_seen = @next - first.sequence
  match first.body {
    :idle(at) if already_seen == 0 => events.push(:idle(at))
    :checkpoints(checkpoints) if already_seen < checkpoints.size => {
      for checkpoint in checkpoints[already_seen..] {
        events.push(:checkpoint(first.firmware, checkpoint))
      }

      @next = first.sequence + checkpoints.size
    }
    :idle(_) | :checkpoints(_) => @stale += 1
  }
}

// A place in an adapter's stream, which is just before checkpoint number `next`.
spec data Position { session: u32, next: Int }

spec fn Sequencer.position(self) -> Position { Position { session: @session, next: @next } }

spec fn Sequencer.waiting(self) -> [Datagram] { @held.map(held => held.datagram) }

spec fn gives_up_nothing(events: [Event]) -> Bool {
  every event in events { event is :checkpoint(_, _) | :idle(_) }
}

// Whether the events are a true account of the datagrams, from `from` up to where the sequencer is
// now, and each datagram is either still held or used up.
spec fn Sequencer.accounts_for(
  self,
  datagrams: [Datagram],
  from: Position,
  events: [Event],
) -> Bool {
  follow(from, events, datagrams) == some(@position())
    and (every held in @held { datagrams.has(held.datagram) })
    and every sent in datagrams {
      (any held in @held { held.datagram == sent })
        or if sent.session == @session {
          end_of(sent) <= @next
        } else {
          every held in @held { held.datagram.session != sent.session }
        }
    }
}

// Where the events lead, or none if one of them isn't true of the datagrams.
spec fn follow(from: Position, events: [Event], datagrams: [Datagram]) -> Position? {
  event = events.last() else return from
  here = try follow(from, events[..events.size - 1], datagrams)
  if is_next(event, here, datagrams) { here.after(event) } else { none }
}

// So only a gap can jump over a number, and nothing can go back to one.
spec fn Position.after(self, event: Event) -> Position {
  match event {
    :checkpoint(_, _) => Position { ..self, next: @next + 1 }
    :idle(_) => self
    :gap(lost) => Position { ..self, next: @next + lost }
    :new_session(session) => Position { session, next: 0 }
  }
}

// A checkpoint or a heartbeat has to have been sent at just this place. A gap or a new session
// mustn't pass over a checkpoint that has come.
spec fn is_next(event: Event, here: Position, datagrams: [Datagram]) -> Bool {
  match event {
    :checkpoint(_, _) | :idle(_) => any sent in datagrams { event_at(sent, here) == some(event) }
    :gap(lost) => lost > 0 and every sent in datagrams {
      sent.session != here.session or end_of(sent) <= here.next or sent.sequence >= here.next + lost
    }
    :new_session(session) => session != here.session
      and every sent in datagrams { sent.session != here.session or end_of(sent) <= here.next }
  }
}

spec fn event_at(sent: Datagram, here: Position) -> Event? {
  if sent.session != here.session { return none }
  match sent.body {
    :checkpoints(checkpoints) =>
      :checkpoint(sent.firmware, try checkpoints.get(here.next - sent.sequence))
    :idle(at) => if sent.sequence == here.next { :idle(at) } else { none }
  }
}

// The number of the first checkpoint that's sent after this datagram.
spec fn end_of(sent: Datagram) -> Int {
  sent.sequence + if sent.body is :checkpoints(checkpoints) { checkpoints.size } else { 0 }
}

spec fn is_earliest(first: Datagram, here: Position, datagrams: [Datagram]) -> Bool {
  datagrams.has(first) and first.session == here.session and every sent in datagrams {
    sent.session != here.session or end_of(sent) <= here.next or sent.sequence >= first.sequence
  }
}
