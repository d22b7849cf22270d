// Keeps the last try of a goal or an assumption for a fresh checker, which is one that has given no
// verdict. Any other might be about to exit, whatever it's asked.
//
// The checker that crashed leaves a slot free, so its replacement is sent for the last try, and
// routing keeps the others away. They carry on meanwhile, since what they hold may not load again.
part of dispatcher

// Who is on the way to a last try, or else the load at which the latest such checker was lost.
type Approach = assigned(SlotId) | failed_at(ContextId)

type LastTry { approach: Approach, crashed_at: Duration }

fn LastTry.new(slot: SlotId, now: Duration) -> LastTry {
  LastTry { approach: :assigned(slot), crashed_at: now }
}

// A waiting goal that needs `request`.
fn goal_needing(request: Request, outcomes: Ledger, backlog: Backlog) -> GoalId? {
  match request {
    :attempt(goal) if outcomes.state(goal) is :waiting => goal
    :load(context) => backlog.first_goal(context)
    else => none
  }
}

fn Dispatcher.pursue_last_tries(edit self, now: Duration) {
  claim @only_begins_goals(old self) and @keeps_stacks(old self)

  @last_tries.retain((request, _) => goal_needing(request, @ledger, @backlog) is not none)
  for entry in @last_tries.entry_list() {
    if entry.value.approach is :assigned(slot) and @slots[slot].is_free() {
      @approach(entry.key, slot, now)
    }
  }

  for entry in @last_tries.entry_list() {
    :failed_at(context) = entry.value.approach else continue
    if @find_fresh(context) is some(index) { @approach(entry.key, SlotId(index), now) }
  }
}

// A free slot whose fresh checker can get past `context`.
fn Dispatcher.find_fresh(self, context: ContextId) -> Size? {
  vacant = @slots.find_where(slot => slot is :vacant)
  if vacant is not none and not @is_left_to_others(context) { return vacant }
  @slots.find_where(slot => {
    :running(checker) = slot else return false
    slot.is_free() and checker.session.is_fresh and checker.session.held.has(context)
  })
}

fn Dispatcher.approach(edit self, request: Request, slot: SlotId, now: Duration) {
  goal = goal_needing(request, @ledger, @backlog) else panic("a last try is dropped with its goals")
  @last_tries[request].approach = :assigned(slot)
  @step_toward(slot, goal, now)
}

fn Dispatcher.is_left_to_others(self, context: ContextId) -> Bool {
  @is_out_of_retries(context) and @slots.any(slot => {
    slot.takes_up(context, @goals)
      or (slot is :running(checker) and @goals.path(checker.destination).has(context))
  })
}

// Keeps the run going when all that's left is last tries that no fresh checker could get to.
fn Dispatcher.end_standstill(edit self, now: Duration) {
  claim @only_begins_goals(old self) and @keeps_stacks(old self)

  if @last_tries.is_empty() or not @slots.all(slot => slot.is_free()) { return }

  // The crash made room for a checker. If none has taken that, the context has stopped loading, so
  // one that still holds it is the only hope.
  for entry in @last_tries.entry_list() {
    :failed_at(context) = entry.value.approach else continue
    if not @is_out_of_retries(context) { continue }
    if @load_history.has_loaded_since(context, entry.value.crashed_at) { continue }
    holder = @slots.find_where(
      slot => slot is :running(checker) and checker.session.held.has(context)
    ) else continue
    return @approach(entry.key, SlotId(holder), now)
  }

  // Otherwise the idle checkers may have all the licenses or memory.
  for index in 0..@slots.size {
    :running(checker) = @slots[index] else continue
    @slots[index] = :dying(checker.reach())
    @orders.push(:dismiss(SlotId(index)))
  }
}
