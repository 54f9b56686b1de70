// Divides one board's events into boots. All times are the adapter's, so a delay in the network or
// in the collector can't look like a hang.
part divider/rules

import server/store
import ./boots { Boot, Outcome, Step }
import ./catalog { Catalog, Role }
import ./datagram { Checkpoint }
import ./sequencer { Event }
import ./terms { Millis, Name }

// A board that's stuck in a loop may send checkpoints forever.
const max_steps = 4096

// What the lab has decided.
pub data Lab { catalog: Catalog, hang_after: Duration }

// What a start code would mean, if it came next.
type NextStart =
  | undeclared     // It would cut the open boot short.
  | declared       // It would continue the open boot, if there still is one.
  | uncertain      // There's no telling, since a loss or a watchdog came after the last start.
  | after_success  // It would be an ordinary reboot.

pub type Divider {
  pub readonly boot_count: Int = 0,
  open: Boot? = none,
  next_start: NextStart = :undeclared,
  last_at: Millis = 0,       // The time of the latest checkpoint.
  is_stalled: Bool = false,  // Whether the open boot is known to have been quiet for too long.
}
  claim if @open is none { not @is_stalled } else { @next_start is not :after_success }
  claim if @open is some(boot) { boot.number == @boot_count }

pub Divider is store.Row

pub fn Divider.new() -> Divider { Divider {} }

// The boot in progress. One that looks hung stays open, since it may only be slow.
pub fn Divider.current(self) -> Boot? {
  Boot { ..try @open, outcome: if @looks_hung() { :hung } else { :booting } }
}

// Returns the boots that the event ends.
pub fn Divider.apply(edit self, event: Event, lab: Lab, now: Moment) -> List<Boot> {
  spec change = Change { before: old self, event, lab, ended: result }
  claim change.ends_a_quiet_boot_as_hung()
  claim change.leaves_out_a_watchdog(self)
  claim change.honors_a_declaration(self)
  claim change.only_stalls_on_a_heartbeat(self)
  claim change.marks_a_loss_in_the_open_boot(self)
  claim change.notes_a_loss(self)
  claim change.marks_a_loss_at_the_next_checkpoint(self)
  claim change.notes_a_possible_declaration(self)
  claim change.remembers_a_possible_declaration(self)
  claim change.records_the_checkpoint(self)
  claim change.continues_the_open_boot(self)
  claim change.counts_each_restart(self)
  claim change.stays_hung_unless_it_goes_on(self)
  claim change.keeps_the_shown_hang(self)

  var ended = List<Boot>()
  match event {
    :idle(at) => @pass_time(at, lab.hang_after)
    :gap(_) => @add_gap(edit ended)
    :new_session(_) => @lose_track(edit ended)
    :checkpoint(firmware, checkpoint) => {
      role = lab.catalog.role(checkpoint.code)
      @pass_time(checkpoint.at, lab.hang_after)
      if @is_stalled and role is :restart {
        @end_by_watchdog(edit ended)
      } else {
        if checkpoint.at < @last_at { @lose_track(edit ended) }
        @add_checkpoint(firmware, checkpoint, role, now, edit ended)
      }
    }
  }

  ended
}

fn Divider.looks_hung(self) -> Bool {
  @open is some(boot) and (@is_stalled or boot.steps.size > max_steps)
}

// After a gap, nobody knows when the board last spoke.
fn Divider.pass_time(edit self, at: Millis, hang_after: Duration) {
  is_in_sight = @open is some(boot) and boot.steps.last() != :gap
  if is_in_sight and at - @last_at >= hang_after.ms() { @is_stalled = true }
}

fn Divider.add_gap(edit self, edit ended: List<Boot>) {
  was_hung = @looks_hung()
  if edit @open is some(boot) and boot.steps.last() != :gap { record(edit boot, :gap) }

  // The gap may hide a power cycle, and the next boot's success mustn't cover up this hang.
  if was_hung { @close(:hung, edit ended) }
  @next_start = :uncertain
}

// The adapter's clock has started again, so the open boot can't be followed any further.
fn Divider.lose_track(edit self, edit ended: List<Boot>) {
  @add_gap(edit ended)
  @close(:unknown, edit ended)
  @last_at = 0
}

// The board may only have been slow to declare a restart, so the next boot may be its second half.
fn Divider.end_by_watchdog(edit self, edit ended: List<Boot>) {
  @close(:hung, edit ended)
  @next_start = :uncertain
}

fn Divider.add_checkpoint(
  edit self,
  firmware: Name,
  checkpoint: Checkpoint,
  role: Role,
  now: Moment,
  edit ended: List<Boot>,
) {
  if role is :ignore or (@next_start is :after_success and role is not :start) { return }
  if @ending_before(firmware, role) is some(outcome) { @close(outcome, edit ended) }

  if edit @open is some(boot) {
    if role is :start { record(edit boot, :restart) }
  } else {
    @begin(firmware, role, now)
  }

  edit open = @open else panic("a boot was just begun")
  record(edit open, :checkpoint(checkpoint.code, checkpoint.at))
  @last_at = checkpoint.at
  @is_stalled = false

  match role {
    :start => @next_start = :undeclared
    :restart => @next_start = :declared
    :success => {
      @close(:succeeded, edit ended)
      @next_start = :after_success
    }
    :stage | :ignore => {}
  }
}

// How the open boot ends, if the next checkpoint doesn't belong to it.
fn Divider.ending_before(self, firmware: Name, role: Role) -> Outcome? {
  is_same_firmware = @open is some(boot) and boot.firmware == firmware

  // A start after a hang may be a power cycle, whatever was declared, and mustn't hide the hang.
  is_declared = @next_start is :declared and not @is_stalled
  if is_same_firmware and (role is not :start or is_declared) { return none }
  if @looks_hung() { return :hung }
  if is_same_firmware and @next_start is :undeclared { :reset } else { :unknown }
}

// A boot begins with a gap if its start code wasn't seen, or might only be a declared restart.
fn Divider.begin(edit self, firmware: Name, role: Role, now: Moment) {
  is_whole = role is :start and @next_start is :undeclared | :after_success
  steps: List<Step> = if is_whole { [] } else { [:gap] }
  @next_start = if role is :start { :undeclared } else { :uncertain }
  @boot_count += 1
  @open = Boot { number: @boot_count, firmware, began: now, steps }
}

fn Divider.close(edit self, outcome: Outcome, edit ended: List<Boot>) {
  if @open.take() is some(boot) { ended.push(Boot { ..boot, outcome }) }
  @is_stalled = false
}

// Past the limit, only the latest step is kept, with a gap in place of the others.
fn record(edit boot: Boot, step: Step) {
  if boot.steps.size >= max_steps and step is not :gap {
    boot.dropped_restarts += boot.steps[max_steps..].count(dropped => dropped is :restart)
    boot.steps.truncate(max_steps)
    boot.steps.push(:gap)
  }

  boot.steps.push(step)
}
