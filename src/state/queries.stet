// What the reports read from the stored data.
part of state

pub fn State.both_models(self, firmware: Name) -> Models? {
  Models { whole: try @model(firmware), later: @later_models.get(firmware) else Model() }
}

// These include the boots that are hung now.
pub fn State.tallies(self) -> Map<Name, Tally> {
  var tallies = @firmwares.all().to_map()
  for (_, boot) in @open_boots() {
    edit tally = tallies.get(boot.firmware) else panic("`receive` added the firmware")
    tally.add(boot)
  }

  tallies
}

// Counts a firmware's ended boots that began in the window, without reading them.
pub fn State.ended_within(self, firmware: Name, window: Window) -> Tally {
  learned = @outcomes_within(firmware, window, :succeeded, is_learned: true)
  Tally {
    succeeded: learned + @outcomes_within(firmware, window, :succeeded),
    learned,
    hung: @outcomes_within(firmware, window, :hung),
    reset: @outcomes_within(firmware, window, :reset),
    unknown: @outcomes_within(firmware, window, :unknown),
  }
}

fn State.outcomes_within(
  self,
  firmware: Name,
  window: Window,
  outcome: Outcome,
  is_learned: Bool = false,
) -> Size {
  rows = @boots.all_by(it => it.outcomes).under((firmware, outcome.name, is_learned))
  count_within(rows, window, began => (firmware, outcome.name, is_learned, began))
}

pub fn State.successes_within(self, firmware: Name, board: Name, window: Window) -> Size {
  rows = @boots.all_by(it => it.successes).under((firmware, board))
  count_within(rows, window, began => (firmware, board, began))
}

// Counts the rows that began in the window. `key_at` gives the key of one that began at that time.
fn count_within<K: store.SavedKey>(
  take rows: store.Iter<BootId, Boot, store.OnDisk, store.ByIndex<K>>,
  window: Window,
  key_at: fn(Moment) -> K,
) -> Size {
  if window.since is some(since) { rows = rows.from(key_at(since)) }
  if window.until is some(until) { rows = rows.before(key_at(until)) }
  rows.count()
}

pub fn State.open_boots(self) -> List<(Name, Boot)> {
  var open = List<(Name, Boot)>()
  for row in @boards.all() {
    if row.value().divider.current() is some(boot) { open.push((row.key(), boot)) }
  }

  open
}

// The next of a firmware's boots that ended without success, by board and then by number.
pub fn State.unsuccessful_boots(self, firmware: Name, cursor: Str) -> store.Page<(Name, Boot)> {
  @boots.all_with_key(it => it.unsuccessful, firmware).page(cursor, 100, (id, boot) => (id.0, boot))
}

// The next of a firmware's successful boots that made at least this many declared restarts.
pub fn State.restarted_successes(
  self,
  firmware: Name,
  restarts: Int,
  cursor: Str,
) -> store.Page<(Name, Boot)> {
  @boots
    .all_by(it => it.restarted_successes)
    .under(firmware)
    .from((firmware, restarts))
    .page(cursor, 100, (id, boot) => (id.0, boot))
}

// How many of a firmware's complete, successful boots made 0 declared restarts, 1, and so on.
pub fn State.restart_counts(self, firmware: Name) -> List<Size> {
  last = @boots.all_by(it => it.learned_restarts).under(firmware).reversed().limit(1)
  most = last.map(row => row.walk_key().1).first() else return []
  List.filled_by(
    most + 1,
    restarts => @boots.count_by(it => it.learned_restarts, (firmware, restarts)),
  )
}

// Two samples of up to `count` of a board's complete, successful boots, which never overlap. The
// second is its latest on `firmware`. The first is its latest on `baseline`, or its earliest if
// that's the same firmware.
pub fn State.samples(
  self,
  board: Name,
  firmware: Name,
  baseline: Name,
  count: Size,
) -> (List<Boot>, List<Boot>) {
  if baseline != firmware {
    return (@latest_learned(board, baseline, count), @latest_learned(board, firmware, count))
  }

  first = @boots.all_with_key(it => it.learned, (firmware, board)).limit(2 * count).values()
  half = first.size / 2
  (first[..half], @latest_learned(board, firmware, half))
}

fn State.latest_learned(self, board: Name, firmware: Name, count: Size) -> List<Boot> {
  @boots.all_with_key(it => it.learned, (firmware, board)).reversed().limit(count).values()
}

// A board's boots, from number `last` backward, including the open one.
pub fn State.latest_boots(self, name: Name, last: Int, count: Size) -> List<Boot>? {
  var found = List<Boot>()
  open = (try @boards.get(name)).divider.current()
  if open is some(boot) and boot.number <= last { found.push(boot) }

  found += @boots.all().under(name).through((name, last)).reversed().limit(count).values()
  found.truncate(count)
  found
}
