// What becomes of the work when a checker crashes, times out or breaks the protocol.
part of dispatcher

fn Dispatcher.kill(edit self, slot: SlotId, fault: Fault, now: Duration) {
  claim @orders == old @orders + [:kill(slot)]

  @orders.push(:kill(slot))
  @recover(slot, fault, now)
}

// Blames a checker's loss on what it was doing. Its replacement is routed like any new checker,
// which rebuilds as much of the context as the remaining goals need.
fn Dispatcher.recover(edit self, slot: SlotId, fault: Fault, now: Duration) {
  claim @slots[slot] is :dying(_) and @slots == (old @slots).with_item_at(Int(slot), @slots[slot])
  claim @follows_loss(old self, (old @slots)[Int(slot)], fault)

  // A goal is retried as often as the policy allows, unless it timed out.
  claim if (old @slots)[Int(slot)].suspect() is some(:attempt(goal)) {
    earlier = (old @goal_faults).get(goal) else 0
    @goal_faults.get(goal) == earlier + 1
      and (@state(goal) == :waiting) == (fault is not :timed_out and earlier < @policy.retries)
  }

  :running(lost) = copy @slots[slot] else panic("only a running checker is lost")
  @slots[slot] = :dying(lost.reach())
  @effort.losses += 1
  match lost.session.pending {
    some(:attempt(goal)) => {
      @goal_faults.get_or_insert(goal, 0) += 1
      if fault is :timed_out or @goal_faults[goal] > @policy.retries {
        @ledger.settle(goal, :fault(fault))
      } else {
        @ledger.put_back(goal)
        @backlog.add(goal, @goals)
        if @goal_faults[goal] == @policy.retries {
          @last_tries[:attempt(goal)] = LastTry(slot, now)
        }
      }
    }
    some(:load(context)) => @blame_load(context, slot, lost, fault, now)
    some(:retract) => {}

    // If this were nobody's fault, a checker that always dies just after an `ok` would be replaced
    // forever.
    none => if lost.just_loaded is some(context) {
      @load_history.take_back_ok(context, slot)
      @blame_load(context, slot, lost, fault, now)
    }
  }

  // Routing has to know what losses cost, or it would leave all such work to one slot.
  request = lost.session.pending
  took = if request is none { 0s } else { now - lost.asked_at }
  needed = lost.session.held.filter(context => @backlog.at(context).goal_count > 0)
  @timings.record_loss(request, took, needed, lost.may_be_spent(fault), @goals)
}

// Whether the checker may just have exited after its latest verdict, whatever it was asked next.
fn Checker.may_be_spent(self, fault: Fault) -> Bool {
  not @session.is_fresh and fault is not :timed_out
}

// Counts a failure to load `context`. That may reserve its last try, or block the goals beneath it.
fn Dispatcher.blame_load(
  edit self,
  context: ContextId,
  slot: SlotId,
  lost: Checker,
  fault: Fault,
  now: Duration,
) {
  // Goals are given up on just when the retries are spent, the last try can't have failed for want
  // of what a rival had or because of an earlier verdict, and no other checker could take them.
  claim if (old @load_history).faults(context) >= @policy.retries
      and not lost.had_rival
      and (lost.session.is_fresh or fault is :timed_out or @policy.retries == 0)
      and not (old self).is_held_or_loading(context) {
    @blocks_only(old self, context, :fault(fault))
  } else {
    @ledger == old @ledger
  }

  @load_history.note_fault(context)
  for _, edit last_try in @last_tries {
    if last_try.approach == :assigned(slot) { last_try.approach = :failed_at(context) }
  }

  // Another checker can still take the goals, so nothing is blocked or reserved.
  if @is_held_or_loading(context) { return }

  is_excused = lost.had_rival or (lost.may_be_spent(fault) and @policy.retries > 0)
  if @is_out_of_retries(context) and not is_excused { return @block(context, :fault(fault)) }

  // Only a crash calls for a fresh checker, and every start has one.
  if fault is :timed_out or context == root { return }
  if @load_history.faults(context) >= @policy.retries > 0 {
    _ = @last_tries.get_or_insert(:load(context), LastTry(slot, now))
  }
}

fn Dispatcher.is_out_of_retries(self, context: ContextId) -> Bool {
  @load_history.faults(context) > @policy.retries
}

fn Dispatcher.is_held_or_loading(self, context: ContextId) -> Bool {
  // A checker that's trying a goal beneath the context is sure to count.
  claim result or every goal: GoalId, _ in @goals.goals {
    if @state(goal) is some(:running) { not @goals.needs(goal).has(context) }
  }

  @slots.any(slot => {
    slot is :running(checker)
      and (checker.session.held.has(context) or checker.session.pending == :load(context))
  })
}
