// When each request's time runs out, and what then becomes of its checker. The whole rule for
// telling a timeout from an exit is at `Processes.handle_time_limits`, in runner.stet.
part of dispatcher

// How often an idle checker reconsiders, since the others' requests become overdue as time passes.
const rethink_interval = 20ms

// A checker that closes its pipes after a verdict has as good as exited, however long it takes.
const hang_up = Fault.ended("closed its input and output")

// Notes that a slot's request has been written, which may be well after it was planned.
pub fn Dispatcher.note_sent(edit self, slot: SlotId, now: Duration) {
  claim @ledger == old @ledger

  :running(checker) = edit @slots[slot] else panic("only a running checker is sent a request")
  checker.sent_at = now
}

// How long `enforce_limits` and `plan` can wait, if no checker does anything.
pub fn Dispatcher.patience(self, now: Duration) -> Duration {
  var patience = forever
  for slot: SlotId, state in @slots {
    if @deadline(slot) is some(deadline) {
      patience = min(patience, deadline - now)
    } else if state is not :dying(_) and @backlog.goal_count() > 0 {
      patience = min(patience, rethink_interval)
    }
  }

  max(patience, 0s)
}

// The checkers that owe a reply whose time limit had ended by `now`.
pub fn Dispatcher.out_of_time(self, now: Duration) -> List<SlotId> {
  List.filled_by(@slots.size, index => SlotId(index)).filter(slot => @is_out_of_time(slot, now))
}

// Gives up on the checkers that are still out of time, once the replies and exits up to `now` have
// been passed on. `hung_up` has those that have closed both their input and their output.
pub fn Dispatcher.enforce_limits(edit self, now: Duration, hung_up: [SlotId]) {
  claim every goal: GoalId { @follows_timeouts(old self, goal, now, hung_up) }
  claim every slot in @slots { slot.is_in_time(@policy, now) }

  for index in 0..@slots.size {
    // The slots so far are in time, and the rest are untouched.
    invariant every done in 0..index { @slots[done].is_in_time(@policy, now) }
    invariant every later in index..@slots.size { @slots[later] == (old @slots)[later] }
    invariant every goal: GoalId { @follows_timeouts(old self, goal, now, hung_up) }

    slot = SlotId(index)
    if not @is_out_of_time(slot, now) { continue }
    has_verdict = @slots[slot] is :running(checker) and not checker.session.is_fresh
    @kill(slot, if has_verdict and hung_up.has(slot) { hang_up } else { :timed_out }, now)
  }
}

fn Dispatcher.is_out_of_time(self, slot: SlotId, now: Duration) -> Bool {
  @deadline(slot) is some(deadline) and now >= deadline
}

fn Dispatcher.deadline(self, slot: SlotId) -> Duration? {
  :running(checker) = @slots[slot] else return none
  request = try checker.session.pending
  checker.sent_at + if request is :attempt(_) { @policy.goal_timeout } else { @policy.load_timeout }
}
