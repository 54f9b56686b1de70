// Divides one board's events into boots. All times are the adapter's, so a delay in the network or
// in the collector can't look like a hang.
import server/store
import ./boots { Boot, Outcome, Step }
import ./catalog { Catalog, Role }
import ./datagram { Checkpoint }
import ./sequencer { Event }
import ./terms { Millis, Name }

// A board that's stuck in a loop may send checkpoints forever.
const max_steps = 4096

// What the lab has decided.
pub data Lab { catalog: Catalog, hang_after: Duration }

// What a start code would mean, if it came next.
type NextStart =
  | undeclared     // It would cut the open boot short.
  | declared       // It would continue the open boot, if there still is one.
  | uncertain      // A declaration, or a success, may have been lost since the last start.
  | after_success  // It would be an ordinary reboot.

pub type Divider {
  pub readonly boot_count: Int = 0,
  open: Boot? = none,
  next_start: NextStart = :undeclared,
  last_at: Millis = 0,       // The time of the latest checkpoint.
  is_stalled: Bool = false,  // Whether the open boot is known to have been quiet for too long.
}
  claim if @open is none { not @is_stalled } else { @next_start is not :after_success }
  claim if @open is some(boot) { boot.number == @boot_count }

pub Divider is store.Row

pub fn Divider.new() -> Divider { Divider {} }

// The boot in progress. One that looks hung stays open, since it may only be slow.
pub fn Divider.current(self) -> Boot? {
  Boot { ..try @open, outcome: if @looks_hung() { :hung } else { :booting } }
}

// Returns the boots that the event ends.
pub fn Divider.apply(edit self, event: Event, lab: Lab, now: Moment) -> List<Boot> {
  spec role = if event is :checkpoint(_, sent) { lab.catalog.role(sent.code) } else { Role.ignore }

  // However a board is reset once it's been quiet for the limit, its boot ends as hung.
  spec was_quiet = event is :checkpoint(_, sent) and (old self).is_quiet_at(sent.at, lab.hang_after)
  claim if was_quiet and role is :start | :restart { result.first()?.outcome == :hung }

  // A restart code is then a watchdog's. It leaves that boot just as it was, and is in no other.
  spec is_watchdog = was_quiet and role is :restart
  claim if is_watchdog and old @open is some(before) {
    result == [Boot { ..before, outcome: :hung }] and @open is none
  }

  // A declaration stands until the next start code, which then stays in the same boot.
  claim if event is :checkpoint(firmware, checkpoint)
      and (old self).is_on_time(firmware, checkpoint.at, lab.hang_after) {
    if role is :restart or (old @next_start is :declared and role is not :success) {
      result.is_empty()
        and @open?.number == (old @open)?.number
        and (role is :start or @next_start is :declared)
    }
  }

  // A heartbeat can show that the board has stalled, and changes nothing else.
  claim if event is :idle(at) {
    result.is_empty()
      and identical(self, Divider { ..old self, is_stalled: @is_stalled })
      and (@is_stalled == old @is_stalled or (@is_stalled and at - @last_at >= lab.hang_after.ms()))
  }

  // A loss is marked in the boot that was open, and doesn't undo its hang.
  claim if event is :gap(_) | :new_session(_) and old @open is some(before) {
    (result.first() else @open) is some(boot)
      and boot.number == before.number
      and boot.steps.last() == :gap
      and (boot.outcome is :hung or not old @is_stalled)
  }

  // It's also marked in the boot that gets the next checkpoint, even if that's a new one.
  spec is_recorded = (old self).records(role) and not is_watchdog
  claim if event is :gap(_) | :new_session(_) { @is_just_after_loss() }
  claim if (old self).is_just_after_loss() {
    if is_recorded {
      (@open else result.last()) is some(boot) and boot.steps.has(:gap)
    } else {
      @is_just_after_loss()
    }
  }

  // The second half of a declared restart is never taken for a whole boot. So a declaration, or a
  // loss that may hide one, is remembered until the next start or success, however late that is.
  claim if is_watchdog or (is_recorded and role is :restart) { @may_have_declared() }
  claim if (old self).may_have_declared() {
    (@may_have_declared() or role is :start | :success)
      and if @boot_count > old @boot_count {
        (@open else result.last()) is some(boot) and boot.steps.has(:gap)
      }
  }

  // A checkpoint that comes is put in a boot, and a boot only loses one by getting a gap.
  claim if is_recorded and event is :checkpoint(firmware, checkpoint) {
    (@open else result.last()) is some(boot)
      and boot.firmware == firmware
      and boot.steps.last() == :checkpoint(checkpoint.code, checkpoint.at)
  }

  claim if old @open is some(before) {
    (result.first() else @open) is some(boot) and boot.continues(before)
  }

  // However long a boot is, it counts each start code that it carries on through, and nothing else.
  claim if old @open is some(before) {
    (result.first() else @open) is some(boot)
      and boot.restarts()
        == before.restarts() + if role is :start and result.is_empty() { 1 } else { 0 }
  }

  // A boot that's shown as hung stays so, unless it goes on itself. A power cycle doesn't count.
  claim if (old self).current()?.outcome == :hung {
    (result.first() else @current()) is some(boot)
      and if boot.outcome is not :hung {
        event is :checkpoint(_, checkpoint)
          and boot.steps.last() == :checkpoint(checkpoint.code, checkpoint.at)
          and boot.outcome is :booting | :succeeded
          and not (old @is_stalled and lab.catalog.role(checkpoint.code) is :start)
      }
  }

  claim if (old self).current() is some(before) {
    (result.first() else @current()) is some(boot) and keeps_hang(before, boot)
  }

  var ended = List<Boot>()
  match event {
    :idle(at) => @pass_time(at, lab.hang_after)
    :gap(_) => @add_gap(edit ended)
    :new_session(_) => @lose_track(edit ended)
    :checkpoint(firmware, checkpoint) => {
      its_role = lab.catalog.role(checkpoint.code)
      @pass_time(checkpoint.at, lab.hang_after)
      if @is_stalled and its_role is :restart {
        @end_by_watchdog(edit ended)
      } else {
        if checkpoint.at < @last_at { @lose_track(edit ended) }
        @add_checkpoint(firmware, checkpoint, its_role, now, edit ended)
      }
    }
  }

  ended
}

// The sequencer puts checkpoints in order, but a heartbeat may come twice, or be overtaken and then
// come late or not at all. That changes nothing, as long as the adapter's clock runs forward.
pub proof fn an_overtaken_heartbeat_changes_nothing(
  divider: Divider,
  lab: Lab,
  now: Moment,
  at: Millis,
  later: Event,
) {
  require lab.hang_after >= 1ms
  require (later is :idle(then) and at <= then)
    or (later is :checkpoint(_, checkpoint) and at <= checkpoint.at)

  claim divider.after(:idle(at), lab, now).0.after(later, lab, now)
    == divider.after(later, lab, now)
  claim if later is :idle(_) {
    divider.after(later, lab, now).0.after(:idle(at), lab, now) == divider.after(later, lab, now)
  }
}

// This is `apply` in a form that a claim can call.
fn Divider.after(take self, event: Event, lab: Lab, now: Moment) -> (Divider, List<Boot>) {
  ended = @apply(event, lab, now)
  (self, ended)
}

// Whether a checkpoint is from the open boot's firmware, and within the hang limit of its last one.
spec fn Divider.is_on_time(self, firmware: Name, at: Int, hang_after: Duration) -> Bool {
  @open is some(boot)
    and boot.firmware == firmware
    and not @is_stalled
    and 0 <= at - @last_at < hang_after.ms()
}

// Whether the open boot has been quiet for the hang limit, by a heartbeat's time or by this one.
spec fn Divider.is_quiet_at(self, at: Int, hang_after: Duration) -> Bool {
  @open is some(boot)
    and (@is_stalled or (boot.steps.last() != :gap and at - @last_at >= hang_after.ms()))
}

// The part of the rule on hangs that can be seen from a boot at two times, however far apart. Its
// steps stay, and it only stops being hung if it has a new checkpoint, or is too long to show one.
pub spec fn keeps_hang(earlier: Boot, later: Boot) -> Bool {
  if later.steps.size > max_steps { return true }
  earlier.steps.is_prefix_of(later.steps)
    and if earlier.outcome is :hung and later.outcome is not :hung {
      any at in earlier.steps.size..later.steps.size { later.steps[at] is :checkpoint(_, _) }
    }
}

// Whether a code with this role would be part of a boot, if it isn't a watchdog's.
spec fn Divider.records(self, role: Role) -> Bool {
  role is :start or (role is not :ignore and @next_start is not :after_success)
}

// Whether no checkpoint has been recorded since the latest gap or new session.
spec fn Divider.is_just_after_loss(self) -> Bool {
  @next_start is :uncertain
    and not @is_stalled
    and if @open is some(boot) { boot.steps.last() == :gap }
}

spec fn Divider.may_have_declared(self) -> Bool { @next_start is :declared | :uncertain }

fn Divider.looks_hung(self) -> Bool {
  @open is some(boot) and (@is_stalled or boot.steps.size > max_steps)
}

// After a gap, nobody knows when the board last spoke.
fn Divider.pass_time(edit self, at: Millis, hang_after: Duration) {
  is_in_sight = @open is some(boot) and boot.steps.last() != :gap
  if is_in_sight and at - @last_at >= hang_after.ms() { @is_stalled = true }
}

fn Divider.add_gap(edit self, edit ended: List<Boot>) {
  was_hung = @looks_hung()
  if edit @open is some(boot) and boot.steps.last() != :gap { record(edit boot, :gap) }

  // The gap may hide a power cycle, and the next boot's success mustn't cover up this hang.
  if was_hung { @close(:hung, edit ended) }
  @next_start = :uncertain
}

// The adapter's clock has started again, so the open boot can't be followed any further.
fn Divider.lose_track(edit self, edit ended: List<Boot>) {
  @add_gap(edit ended)
  @close(:unknown, edit ended)
  @last_at = 0
}

// The board may only have been slow to declare a restart, so the next boot may be its second half.
fn Divider.end_by_watchdog(edit self, edit ended: List<Boot>) {
  @close(:hung, edit ended)
  @next_start = :declared
}

fn Divider.add_checkpoint(
  edit self,
  firmware: Name,
  checkpoint: Checkpoint,
  role: Role,
  now: Moment,
  edit ended: List<Boot>,
) {
  if role is :ignore or (@next_start is :after_success and role is not :start) { return }
  if @ending_before(firmware, role) is some(outcome) { @close(outcome, edit ended) }

  if edit @open is some(boot) {
    if role is :start { record(edit boot, :restart) }
  } else {
    @begin(firmware, role, now)
  }

  edit open = @open else panic("a boot was just begun")
  record(edit open, :checkpoint(checkpoint.code, checkpoint.at))
  @last_at = checkpoint.at
  @is_stalled = false

  match role {
    :start => @next_start = :undeclared
    :restart => @next_start = :declared
    :success => {
      @close(:succeeded, edit ended)
      @next_start = :after_success
    }
    :stage | :ignore => {}
  }
}

// How the open boot ends, if the next checkpoint doesn't belong to it.
fn Divider.ending_before(self, firmware: Name, role: Role) -> Outcome? {
  is_same_firmware = @open is some(boot) and boot.firmware == firmware

  // A start after a hang may be a power cycle, whatever was declared, and mustn't hide the hang.
  is_declared = @next_start is :declared and not @is_stalled
  if is_same_firmware and (role is not :start or is_declared) { return none }
  if @looks_hung() { return :hung }
  if is_same_firmware and @next_start is :undeclared { :reset } else { :unknown }
}

// A boot begins with a gap if its start code wasn't seen, or might only be a declared restart.
fn Divider.begin(edit self, firmware: Name, role: Role, now: Moment) {
  is_whole = role is :start and @next_start is :undeclared | :after_success
  steps: List<Step> = if is_whole { [] } else { [:gap] }
  @next_start = if role is :start { :undeclared } else { :uncertain }
  @boot_count += 1
  @open = Boot { number: @boot_count, firmware, began: now, steps }
}

fn Divider.close(edit self, outcome: Outcome, edit ended: List<Boot>) {
  if @open.take() is some(boot) { ended.push(Boot { ..boot, outcome }) }
  @is_stalled = false
}

// Past the limit, only the latest step is kept, with a gap in place of the others.
fn record(edit boot: Boot, step: Step) {
  if boot.steps.size >= max_steps and step is not :gap {
    boot.dropped_restarts += boot.steps[max_steps..].count(dropped => dropped is :restart)
    boot.steps.truncate(max_steps)
    boot.steps.push(:gap)
  }

  boot.steps.push(step)
}
