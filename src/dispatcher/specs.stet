// The terms that the dispatcher's claims are written in. None of this runs. It's kept apart from
// the code that it checks, so that one slip can't change both.
part of dispatcher

spec fn Dispatcher.keeps_stacks(self, earlier: Dispatcher) -> Bool {
  @slots.size == earlier.slots.size and every at in 0..@slots.size {
    match (earlier.slots[at], @slots[at]) {
      (:running(before), :running(after)) => after.session.held == before.session.held
      (:vacant, _) | (_, :dying(_)) => true
      else => false
    }
  }
}

// The backlog has exactly the goals that the ledger says are waiting.
spec fn indexes_waiting(backlog: Backlog, states: [State], goals: Tree) -> Bool {
  backlog.fits(goals)
    and backlog.goal_count() == states.count(state => state is :waiting)
    and every goal: GoalId {
      backlog.has(goal, goals) == (states.get(Int(goal)) is some(:waiting))
    }
}

spec fn Slot.is_trying(self, goal: GoalId) -> Bool {
  self is :running(checker) and checker.session.pending == :attempt(goal)
}

spec fn Dispatcher.state(self, goal: GoalId) -> State? { @ledger.states.get(Int(goal)) }

spec fn Dispatcher.is_waiting_beneath(self, goal: GoalId, context: ContextId) -> Bool {
  @state(goal) is some(:waiting) and @goals.needs(goal).has(context)
}

// The request that this checker's loss would be put down to.
spec fn Slot.suspect(self) -> Request? {
  :running(checker) = self else return none
  if checker.just_loaded is some(loaded) { :load(loaded) } else { checker.session.pending }
}

// With retries allowed, the crash of a checker that has given a verdict blocks no goal.
spec fn Slot.may_block(self, fault: Fault, policy: Policy) -> Bool {
  fault is :timed_out or policy.retries == 0 or (self is :running(lost) and lost.session.is_fresh)
}

// What the loss of a checker may do. The goal that it was trying waits again or gets the fault, and
// those that wait beneath what it was loading may be blocked by the fault. No other goal changes.
spec fn Dispatcher.follows_loss(self, before: Dispatcher, lost: Slot, fault: Fault) -> Bool {
  every goal: GoalId {
    match lost.suspect() {
      some(:attempt(tried)) if tried == goal => {
        @state(goal) == :settled(:fault(fault))
          or (@state(goal) == :waiting and fault is not :timed_out)
      }
      some(:load(context)) if before.is_waiting_beneath(goal, context) => {
        @state(goal) == :waiting
          or (@state(goal) == :settled(:blocked(context, :fault(fault)))
            and lost.may_block(fault, @policy))
      }
      else => @state(goal) == before.state(goal)
    }
  }
}

// What a reply with the right number does. One of the wrong kind loses the checker with `fault`.
spec fn Dispatcher.follows_reply(
  self,
  before: Dispatcher,
  asked: Checker,
  reply: Reply,
  fault: Fault,
) -> Bool {
  match (asked.session.pending, reply.answer) {
    (some(:attempt(goal)), :proved) => @settles_only(before, goal, :proved(reply.note))
    (some(:attempt(goal)), :refuted) => @settles_only(before, goal, :refuted(reply.note))
    (some(:attempt(goal)), :unknown) => @settles_only(before, goal, :gave_up(reply.note))
    (some(:load(context)), :rejected) if context != root =>
      @blocks_only(before, context, :rejected(excerpt(reply.note)))
    (some(:load(context)), :ok) => proves_only_repeats(@ledger, before.ledger, context, @goals)
    (some(:retract), :ok) => @ledger == before.ledger
    else => @follows_loss(before, :running(asked), fault)
  }
}

// If the goal has a new outcome, then that comes of a request that really ran out of time. It's a
// timeout, unless that request's checker had given a verdict and hung up, which counts as an exit.
spec fn Dispatcher.follows_timeouts(
  self,
  before: Dispatcher,
  goal: GoalId,
  now: Duration,
  hung_up: [SlotId],
) -> Bool {
  @state(goal) == before.state(goal) or match @state(goal) {
    some(:settled(:fault(fault))) =>
      before.is_overdue(:attempt(goal), before.policy.goal_timeout, now, hung_up, fault)
    some(:settled(:blocked(context, :fault(fault)))) =>
      before.is_overdue(:load(context), before.policy.load_timeout, now, hung_up, fault)
    some(:settled(_)) => false
    else => true
  }
}

spec fn Dispatcher.is_overdue(
  self,
  request: Request,
  limit: Duration,
  now: Duration,
  hung_up: [SlotId],
  fault: Fault,
) -> Bool {
  any id: SlotId, slot in @slots {
    slot is :running(checker)
      and checker.session.pending == request
      and now >= checker.sent_at + limit
      and fault
        == if hung_up.has(id) and not checker.session.is_fresh { hang_up } else { :timed_out }
  }
}

spec fn Slot.is_in_time(self, policy: Policy, now: Duration) -> Bool {
  :running(checker) = self else return true
  match checker.session.pending {
    some(:attempt(_)) => now < checker.sent_at + policy.goal_timeout
    some(:load(_) | :retract) => now < checker.sent_at + policy.load_timeout
    none => true
  }
}

spec fn Dispatcher.only_begins_goals(self, before: Dispatcher) -> Bool {
  every goal: GoalId {
    @state(goal) == before.state(goal) or @state(goal) == :running
  }
}

spec fn Dispatcher.settles_only(self, before: Dispatcher, tried: GoalId, outcome: Outcome) -> Bool {
  @state(tried) == :settled(outcome)
    and every goal: GoalId { goal == tried or @state(goal) == before.state(goal) }
}

spec fn proves_only_repeats(
  after: Ledger,
  before: Ledger,
  accepted: ContextId,
  goals: Tree,
) -> Bool {
  after.arrivals == before.arrivals and every id: GoalId, goal in goals.goals {
    match (before.states.get(Int(id)), goals.repeats.get(id)) {
      (some(:waiting), some(source)) if goal.context == accepted =>
        after.states.get(Int(id)) == :settled(:by_assumption(source))
      else => after.states.get(Int(id)) == before.states.get(Int(id))
    }
  }
}

spec fn Dispatcher.blocks_only(
  self,
  before: Dispatcher,
  context: ContextId,
  obstacle: Obstacle,
) -> Bool {
  every goal: GoalId {
    if before.is_waiting_beneath(goal, context) {
      @state(goal) == :settled(:blocked(context, obstacle))
    } else {
      @state(goal) == before.state(goal)
    }
  }
}
