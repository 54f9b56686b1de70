// The rules that `Divider.apply` is proved to follow. None of this runs in the collector.
part of divider

// One call of `apply`. In the rules, `after` is the divider as the call leaves it.
spec data Change { before: Divider, event: Event, lab: Lab, ended: [Boot] }

// The role of the event's code. An event that has no code is no part of a boot either.
spec fn Change.role(self) -> Role {
  if @event is :checkpoint(_, sent) { @lab.catalog.role(sent.code) } else { :ignore }
}

// What has become of the boot that was open, if one was.
spec fn Change.earlier_boot(self, after: Divider) -> Boot? { @ended.first() else after.open }

// The boot that has the event's checkpoint, if that was recorded.
spec fn Change.newest_boot(self, after: Divider) -> Boot? { after.open else @ended.last() }

// Like `earlier_boot`, but as reports show it, so it can be hung while it's still open.
spec fn Change.shown_boot(self, after: Divider) -> Boot? { @ended.first() else after.current() }

spec fn Change.is_loss(self) -> Bool { @event is :gap(_) | :new_session(_) }

spec fn Change.was_quiet(self) -> Bool {
  @event is :checkpoint(_, sent) and @before.is_quiet_at(sent.at, @lab.hang_after)
}

spec fn Change.is_watchdog(self) -> Bool { @was_quiet() and @role() is :restart }

spec fn Change.is_recorded(self) -> Bool { @before.records(@role()) and not @is_watchdog() }

// However a board is reset once it's been quiet for the limit, its boot ends as hung.
spec fn Change.ends_a_quiet_boot_as_hung(self) -> Bool {
  if @was_quiet() and @role() is :start | :restart { @ended.first()?.outcome == :hung }
}

// A restart code is then a watchdog's. It leaves that boot just as it was, and is in no other.
spec fn Change.leaves_out_a_watchdog(self, after: Divider) -> Bool {
  if @is_watchdog() and @before.open is some(open) {
    @ended == [Boot { ..open, outcome: :hung }] and after.open is none
  }
}

// A declaration stands until the next start code, which then stays in the same boot.
spec fn Change.honors_a_declaration(self, after: Divider) -> Bool {
  if @event is :checkpoint(firmware, sent)
      and @before.is_on_time(firmware, sent.at, @lab.hang_after) {
    if @role() is :restart or (@before.next_start is :declared and @role() is not :success) {
      @ended.is_empty()
        and after.open?.number == @before.open?.number
        and (@role() is :start or after.next_start is :declared)
    }
  }
}

// A heartbeat can show that the board has stalled, and changes nothing else.
spec fn Change.only_stalls_on_a_heartbeat(self, after: Divider) -> Bool {
  if @event is :idle(at) {
    has_stalled = after.is_stalled and at - after.last_at >= @lab.hang_after.ms()
    @ended.is_empty()
      and identical(after, Divider { ..@before, is_stalled: after.is_stalled })
      and (after.is_stalled == @before.is_stalled or has_stalled)
  }
}

// A loss is marked in the boot that was open, and doesn't undo its hang.
spec fn Change.marks_a_loss_in_the_open_boot(self, after: Divider) -> Bool {
  if @is_loss() and @before.open is some(open) {
    @earlier_boot(after) is some(boot)
      and boot.number == open.number
      and boot.steps.last() == :gap
      and (boot.outcome is :hung or not @before.is_stalled)
  }
}

// It's also marked in the boot that gets the next checkpoint, even if that's a new one.
spec fn Change.notes_a_loss(self, after: Divider) -> Bool {
  if @is_loss() { after.is_just_after_loss() }
}

spec fn Change.marks_a_loss_at_the_next_checkpoint(self, after: Divider) -> Bool {
  if @before.is_just_after_loss() {
    if @is_recorded() {
      @newest_boot(after) is some(boot) and boot.steps.has(:gap)
    } else {
      after.is_just_after_loss()
    }
  }
}

// The second half of a declared restart is never taken for a whole boot. So a declaration, or a
// loss that may hide one, is remembered until the next start or success, however late that is.
spec fn Change.notes_a_possible_declaration(self, after: Divider) -> Bool {
  if @is_watchdog() or (@is_recorded() and @role() is :restart) { after.may_have_declared() }
}

spec fn Change.remembers_a_possible_declaration(self, after: Divider) -> Bool {
  if @before.may_have_declared() {
    (after.may_have_declared() or @role() is :start | :success)
      and if after.boot_count > @before.boot_count {
        @newest_boot(after) is some(boot) and boot.steps.has(:gap)
      }
  }
}

// A checkpoint that comes is put in a boot.
spec fn Change.records_the_checkpoint(self, after: Divider) -> Bool {
  if @is_recorded() and @event is :checkpoint(firmware, sent) {
    @newest_boot(after) is some(boot)
      and boot.firmware == firmware
      and boot.steps.last() == :checkpoint(sent.code, sent.at)
  }
}

// A boot only loses a checkpoint by getting a gap.
spec fn Change.continues_the_open_boot(self, after: Divider) -> Bool {
  if @before.open is some(open) { @earlier_boot(after) is some(boot) and boot.continues(open) }
}

// However long a boot is, it counts each start code that it carries on through, and nothing else.
spec fn Change.counts_each_restart(self, after: Divider) -> Bool {
  added = if @role() is :start and @ended.is_empty() { 1 } else { 0 }
  if @before.open is some(open) {
    @earlier_boot(after) is some(boot) and boot.restarts() == open.restarts() + added
  }
}

// A boot that's shown as hung stays so, unless it goes on itself. A power cycle doesn't count.
spec fn Change.stays_hung_unless_it_goes_on(self, after: Divider) -> Bool {
  if @before.current()?.outcome == :hung {
    @shown_boot(after) is some(boot)
      and if boot.outcome is not :hung {
        @event is :checkpoint(_, sent)
          and boot.steps.last() == :checkpoint(sent.code, sent.at)
          and boot.outcome is :booting | :succeeded
          and not (@before.is_stalled and @role() is :start)
      }
  }
}

// This is the form of that rule that's proved of the saved data.
spec fn Change.keeps_the_shown_hang(self, after: Divider) -> Bool {
  if @before.current() is some(open) { @shown_boot(after) is some(boot) and keeps_hang(open, boot) }
}

// Whether a checkpoint is from the open boot's firmware, and within the hang limit of its last one.
spec fn Divider.is_on_time(self, firmware: Name, at: Int, hang_after: Duration) -> Bool {
  @open is some(boot)
    and boot.firmware == firmware
    and not @is_stalled
    and 0 <= at - @last_at < hang_after.ms()
}

// Whether the open boot has been quiet for the hang limit, by a heartbeat's time or by this one.
spec fn Divider.is_quiet_at(self, at: Int, hang_after: Duration) -> Bool {
  @open is some(boot)
    and (@is_stalled or (boot.steps.last() != :gap and at - @last_at >= hang_after.ms()))
}

// Whether a code with this role would be part of a boot, if it isn't a watchdog's.
spec fn Divider.records(self, role: Role) -> Bool {
  role is :start or (role is not :ignore and @next_start is not :after_success)
}

// Whether no checkpoint has been recorded since the latest gap, new session or watchdog.
spec fn Divider.is_just_after_loss(self) -> Bool {
  @next_start is :uncertain
    and not @is_stalled
    and if @open is some(boot) { boot.steps.last() == :gap }
}

spec fn Divider.may_have_declared(self) -> Bool { @next_start is :declared | :uncertain }

// The part of the rule on hangs that can be seen from a boot at two times, however far apart. Its
// steps stay, and it only stops being hung if it has a new checkpoint, or is too long to show one.
pub spec fn keeps_hang(earlier: Boot, later: Boot) -> Bool {
  if later.steps.size > max_steps { return true }
  earlier.steps.is_prefix_of(later.steps)
    and if earlier.outcome is :hung and later.outcome is not :hung {
      any at in earlier.steps.size..later.steps.size { later.steps[at] is :checkpoint(_, _) }
    }
}

// The sequencer puts checkpoints in order, but a heartbeat may come twice, or be overtaken and then
// come late or not at all. That changes nothing, as long as the adapter's clock runs forward.
pub proof fn an_overtaken_heartbeat_changes_nothing(
  divider: Divider,
  lab: Lab,
  now: Moment,
  at: Millis,
  later: Event,
) {
  require lab.hang_after >= 1ms
  require (later is :idle(then) and at <= then)
    or (later is :checkpoint(_, checkpoint) and at <= checkpoint.at)

  claim divider.after(:idle(at), lab, now).0.after(later, lab, now)
    == divider.after(later, lab, now)
  claim if later is :idle(_) {
    divider.after(later, lab, now).0.after(:idle(at), lab, now) == divider.after(later, lab, now)
  }
}

// This is `apply` in a form that a claim can call.
fn Divider.after(take self, event: Event, lab: Lab, now: Moment) -> (Divider, List<Boot>) {
  ended = @apply(event, lab, now)
  (self, ended)
}
