// Gives the idle checkers their next requests. Which goal each heads for is up to routing.
part of dispatcher

// Finds work for the idle checkers, and returns what has to be done.
pub fn Dispatcher.plan(edit self, now: Duration) -> List<Order> {
  claim @only_begins_goals(old self)

  @pursue_last_tries(now)
  for index in 0..@slots.size {
    invariant @only_begins_goals(old self) and @keeps_stacks(old self)

    @keep_course(SlotId(index), now)
  }

  while @best_move(now) is some((slot, goal)) { @step_toward(slot, goal, now) }

  @end_standstill(now)
  replace(edit @orders, [])
}

// An idle checker sticks to its destination while goals wait there, and otherwise stops where it
// is.
fn Dispatcher.keep_course(edit self, slot: SlotId, now: Duration) {
  :running(checker) = edit @slots[slot] else return
  if checker.session.pending is not none { return }
  reserved: List<Request> = if checker.session.is_fresh { [] } else { @last_tries.keys() }
  if @backlog.at(checker.destination).first_own_goal(reserved) is some(goal) {
    @step_toward(slot, goal, now)
  } else {
    top = checker.session.held.last() else panic("an idle checker holds at least the root")
    checker.destination = top
    checker.just_loaded = none
  }
}

fn Dispatcher.best_move(self, now: Duration) -> (SlotId, GoalId)? {
  barred = @load_history.failing_more_than(@policy.retries)

  // A context's last try has to wait until its rivals are gone.
  if @slots.any(
    slot => slot is :dying(_) and barred.any(context => slot.takes_up(context, @goals))
  ) {
    return none
  }

  var candidates = List<SlotId>(), positions = List<Position>()
  for slot: SlotId, state in @slots {
    positions.push(match state {
      :dying(_) => continue
      :vacant => Position { held: [], destination: none }
      :running(checker) => Position {
        held: checker.session.held,
        destination: checker.destination,
        request: checker.session.pending,
        elapsed: now - checker.asked_at,
      }
    })

    candidates.push(slot)
  }

  situation = Situation {
    goals: @goals,
    backlog: @backlog,
    timings: @timings,
    positions,
    barred,
    reserved: @last_tries.keys(),
    reload_weight: @policy.reload_weight,
  }

  chosen = try situation.best_assignment()
  (candidates[chosen.position], chosen.goal)
}

// A goal keeps waiting until it's tried, so another checker may get to it first.
fn Dispatcher.step_toward(edit self, slot: SlotId, goal: GoalId, now: Duration) {
  claim @only_begins_goals(old self)

  // The request on record is the one that goes to this checker.
  claim @slots[slot] is :running(asked)
    and asked.session.pending is some(sent)
    and @orders.last()
      == :send(slot, protocol.request_line(asked.session.last_number, sent, @goals))

  destination = @goals.goals[goal].context
  if @slots[slot] is :vacant {
    @slots[slot] =
      :running(Checker { session: Session.new(), destination, asked_at: now, sent_at: now })
    @orders.push(:start(slot))
  }

  :running(checker) = edit @slots[slot] else panic("a dying checker isn't given work")
  checker.destination = destination
  checker.asked_at = now
  checker.sent_at = now
  checker.just_loaded = none
  @orders.push(:send(slot, checker.session.step_toward(goal, @goals)))
  request = checker.session.pending else panic("a step makes a request")
  match request {
    :load(context) => @note_load(slot, context)
    :retract => @effort.retracts += 1
    :attempt(_) => {
      @ledger.begin(goal)
      @backlog.remove(goal, @goals)
      _ = @last_tries.swap_remove(request)
    }
  }
}

fn Dispatcher.note_load(edit self, slot: SlotId, context: ContextId) {
  if context == root { @effort.starts += 1 } else { @effort.loads += 1 }
  had_rival = @slots.count(other => other.takes_up(context, @goals)) > 1
  :running(checker) = edit @slots[slot] else panic("only a running checker loads")
  checker.had_rival = had_rival
}
