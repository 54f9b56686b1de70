// Groups a firmware's failed boots by their first departure.
import ./boots { Boot, Outcome, Step }
import ./departures { first_departure, is_first_departure, Departure, Finding, Judge }
import ./terms { Code, Name }
import ./windows { Window }

const max_remembered = 1000
const max_latest = 5

// One board's boots in a group, with the numbers of the latest few, newest first.
pub data Share { boots: Size = 0, latest: List<Int> = [] }

fn Share.add(edit self, number: Int) {
  @boots += 1
  @latest.insert(0, number)
  @latest.truncate(max_latest)
}

pub data End { outcome: Outcome, last_code: Code }

pub type Group {
  pub readonly departure: Departure,
  pub readonly boots: Int = 0,
  pub readonly after_gap: Int = 0,
  pub readonly ends: Map<End, Size> = Map(),  // How many of its boots ended in each way.
  pub readonly boards: Map<Name, Share> = Map(),
}
  claim @boots == @ends.values().sum()
  claim @boots == @boards.values().sum(share => share.boots)

fn Group.add(edit self, board: Name, boot: Boot, is_after_gap: Bool) {
  last_code = boot.codes().last() else panic("a boot with a departure has a checkpoint")
  @boots += 1
  if is_after_gap { @after_gap += 1 }
  @ends.get_or_insert(End { outcome: boot.outcome, last_code }, 0) += 1
  @boards.get_or_insert(board, Share {}).add(boot.number)
}

pub fn Group.worst_boards(self) -> List<MapEntry<Name, Share>> {
  @boards.entry_list().sorted_by(board => (-board.value.boots, board.key[..]))
}

pub fn Group.commonest_ends(self) -> List<MapEntry<End, Size>> {
  @ends.entry_list().sorted_by(end => (-end.value, end.key.last_code, end.key.outcome is :reset))
}

pub type Failures {
  judge: Judge,
  window: Window,
  groups: Map<Departure, Group> = Map(),
  // A bad firmware fails the same way all night, so each `shape_of` a boot is judged just once.
  // Even with the judge's index, that makes such a report three times as fast. Where the boots
  // differ, it neither saves nor costs much.
  findings: Map<Boot, Finding> = Map(),
}
  claim every shape, finding in @findings { first_departure(@judge, shape) == finding }
  claim every departure, group in @groups { group.departure == departure }

pub fn Failures.new(take judge: Judge, window: Window = Window {}) -> Failures {
  Failures { judge, window }
}

// Add each board's boots in order. One that hasn't failed, or began outside the window, is left
// out.
pub fn Failures.add(edit self, board: Name, boot: Boot) {
  // A failure is counted in the group of its first departure, and no other group changes.
  spec is_chosen = (old @window).has(boot.began)
  spec found = if is_chosen { first_departure(old @judge, shape_of(boot)) } else { none }
  claim (found is not none)
    == (is_chosen and boot.outcome is :hung | :reset and not boot.codes().is_empty())
  claim if found is some(finding) {
    before = (old @groups).get(finding.departure) else Group { departure: finding.departure }
    is_first_departure(@judge.models(), boot, finding)
      and @groups.get(finding.departure) is some(group)
      and group.boots == before.boots + 1
      and group.after_gap == before.after_gap + (if finding.is_after_gap { 1 } else { 0 })
      and group.boards.get(board) is some(share)
      and share.boots == (before.boards.get(board)?.boots else 0) + 1
      and share.latest.first() == boot.number
  }

  claim every other: Departure {
    found?.departure == other or @groups.get(other) == (old @groups).get(other)
  }

  if not @window.has(boot.began) { return }
  Finding { departure, is_after_gap } = @finding(boot) else return
  @groups.get_or_insert(departure, Group { departure }).add(board, boot, is_after_gap)
}

pub fn Failures.largest_first(self) -> List<Group> {
  claim is_permutation(result, @groups.values())

  @groups.values().sorted_by(group => -group.boots)
}

pub fn Failures.group(self, departure: Departure) -> Group {
  claim result.departure == departure

  @groups.get(departure) else Group { departure }
}

// How many boots each board has in all the other groups.
pub fn Failures.outside_group(self, departure: Departure) -> Map<Name, Size> {
  var counts = Map<Name, Size>()
  for other, group in @groups {
    if other == departure { continue }
    for board, share in group.boards { counts.get_or_insert(board, 0) += share.boots }
  }

  counts
}

// The boot may be outside the window.
pub fn Failures.finding(edit self, boot: Boot) -> Finding? {
  claim result == first_departure(@judge, shape_of(boot))
  claim (result is not none) == (boot.outcome is :hung | :reset and not boot.codes().is_empty())
  claim if result is some(finding) { is_first_departure(@judge.models(), boot, finding) }

  shape = shape_of(boot)
  proof departures.times_are_ignored(@judge.models(), shape, boot)
  if @findings.get(shape) is some(known) { return known }
  if @findings.size >= max_remembered { @findings.clear() }

  finding = try first_departure(@judge, shape)
  @findings[shape] = finding
  finding
}

// A key for `findings`, which is the same for any two boots that went the same way.
fn shape_of(boot: Boot) -> Boot {
  Boot {
    ..boot,
    number: 0,
    began: Moment.epoch(),
    dropped_restarts: 0,
    steps: boot.steps.map(step => without_time(step)),
  }
}

fn without_time(step: Step) -> Step {
  if step is :checkpoint(code, _) { :checkpoint(code, 0) } else { step }
}
