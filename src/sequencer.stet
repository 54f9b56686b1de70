// Puts one adapter's datagrams back in order, drops the copies, and says where some were lost.
import server/store
import ./datagram { Checkpoint, Datagram }
import ./terms { Millis, Name }

// A missing datagram is given up for lost after this long, or once more than `max_held` later ones
// are waiting for it. A new session waits in the same way, since it may have overtaken the end of
// the old one.
const reorder_wait = 2s
const max_held = 64

// Stragglers from an ended session are ignored for this long. It isn't forever, since a stray
// datagram may have ended a session that's really still going.
const straggler_wait = 1m
const max_ended_sessions = 16

pub type Event =
  | checkpoint(firmware: Name, checkpoint: Checkpoint)
  | idle(Millis)
  | gap
  | new_session  // There may be a gap here too, and the adapter's clock starts again.

data Held { datagram: Datagram, until: Moment }
data EndedSession { session: u32, until: Moment }

pub type Sequencer {
  session: u32,
  next: Int = 0,
  held: List<Held> = [],  // These are in the order that they came.
  ended: List<EndedSession> = [],
  pub readonly gaps: Int = 0,
  pub readonly stale: Int = 0,  // Datagrams that came twice, or too late to use.
}

pub Sequencer is store.Row

pub fn Sequencer.new(session: u32) -> Sequencer { Sequencer { session } }

// When `release` next has to be called, if no datagram comes first.
pub fn Sequencer.due(self) -> Moment? { @held.map(held => held.until).min() }

// Returns the events that are now in order.
pub fn Sequencer.receive(edit self, received: Datagram, now: Moment) -> List<Event> {
  @ended.retain(ended => now < ended.until)
  if @ended.any(ended => ended.session == received.session) or @is_holding(received) {
    @stale += 1
    return []
  }

  @held.push(Held { datagram: received, until: now + reorder_wait })
  var events = List<Event>()
  while @has_one_in_order() or @held.size > max_held { @move_on(now, edit events) }

  events
}

// Gives up on datagrams that are overdue, and returns the events that were waiting for them.
pub fn Sequencer.release(edit self, now: Moment) -> List<Event> {
  var events = List<Event>()
  while @has_one_in_order() or @held.any(held => held.until <= now) { @move_on(now, edit events) }

  events
}

fn Sequencer.is_holding(self, received: Datagram) -> Bool {
  @held.any(held => held.datagram == received)
}

fn Sequencer.has_one_in_order(self) -> Bool {
  @held.any(held => held.datagram.session == @session and held.datagram.sequence <= @next)
}

// Delivers the earliest datagram of this session, or if none is held, begins the next session.
fn Sequencer.move_on(edit self, now: Moment, edit events: List<Event>) {
  match @find_earliest() {
    some(position) => @deliver(@held.remove(position).datagram, edit events)
    none => @begin_session(@held[0].datagram.session, now, edit events)
  }
}

fn Sequencer.find_earliest(self) -> Int? {
  position =
    try @held.find_min_by(held => (held.datagram.session != @session, held.datagram.sequence))
  if @held[position].datagram.session == @session { position } else { none }
}

fn Sequencer.begin_session(edit self, session: u32, now: Moment, edit events: List<Event>) {
  if @ended.size >= max_ended_sessions { _ = @ended.remove(0) }
  @ended.push(EndedSession { session: @session, until: now + straggler_wait })
  @session = session
  @next = 0
  events.push(:new_session)
}

fn Sequencer.deliver(edit self, first: Datagram, edit events: List<Event>) {
  if first.sequence > @next {
    events.push(:gap)
    @gaps += 1
    @next = first.sequence
  }

  already_seen = @next - first.sequence
  match first.body {
    :idle(at) if already_seen == 0 => events.push(:idle(at))
    :checkpoints(checkpoints) if already_seen < checkpoints.size => {
      for checkpoint in checkpoints[already_seen..] {
        events.push(:checkpoint(first.firmware, checkpoint))
      }

      @next = first.sequence + checkpoints.size
    }
    :idle(_) | :checkpoints(_) => @stale += 1
  }
}
