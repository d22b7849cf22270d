// The state of a whole run. It's told what the checkers did and when, and answers with orders. It
// knows nothing about processes or clocks, and `now` is always the time since the run began.
part dispatcher/last_tries, dispatcher/specs

import printf
import ./backlog { Backlog }
import ./findings { Finding }
import ./ledger { Fault, Ledger, Obstacle, Outcome, State, excerpt }
import ./protocol { Reply, Request }
import ./routing { Position, ReloadWeight, Situation }
import ./session { Session }
import ./timings { Timings }
import ./tree { ContextId, GoalId, Tree, root }

pub type Jobs = Int where it >= 1
pub type TimeLimit = Duration where it > 0s
pub type Retries = Int where it >= 0

pub data Policy {
  jobs: Jobs,
  goal_timeout: TimeLimit,
  load_timeout: TimeLimit,  // for each request that isn't a goal
  retries: Retries,
  reload_weight: ReloadWeight,
}

// A place for one checker at a time.
pub type SlotId = index of Dispatcher.slots

// A checker that's dismissed has done nothing wrong, and gets time to exit by itself.
pub type Order = start(SlotId) | send(SlotId, Text) | kill(SlotId) | dismiss(SlotId)

// How much was asked of the checkers, and how many of them were lost.
pub data Effort { starts: Size = 0, loads: Size = 0, retracts: Size = 0, losses: Size = 0 }

// A load that was acknowledged, and how often in a row it had failed until then.
type Loaded { context: ContextId, earlier_faults: Int }

type Checker {
  session: Session,
  destination: ContextId,
  asked_at: Duration,
  sent_at: Duration,            // when the request had been written, which starts its time limit
  just_loaded: Loaded? = none,  // from the reply until the next plan
  had_rival: Bool = false,      // whether another process had the context when its last load began
}

// A slot is dying from a kill or a dismissal until the process is gone. Whatever it prints then is
// ignored, but it still takes up whatever its last context needs, such as a license or memory.
type Slot = vacant | running(Checker) | dying(ContextId)

// The deepest context that the checker holds or is loading.
fn Checker.reach(self) -> ContextId {
  if @session.pending is some(:load(context)) { return context }
  @session.held.last() else panic("a checker holds the root unless it's loading it")
}

// Whether the slot's process holds `context` or has begun to load it.
fn Slot.takes_up(self, context: ContextId, goals: Tree) -> Bool {
  reach = match self {
    :vacant => return false
    :running(checker) => checker.reach()
    :dying(last) => last
  }

  goals.path(reach).get(goals.path(context).size - 1) == context
}

pub type Dispatcher {
  pub readonly goals: Tree,
  pub readonly ledger: Ledger,
  pub readonly effort: Effort = Effort {},
  policy: Policy,
  backlog: Backlog,
  timings: Timings,
  slots: List<Slot>,
  orders: List<Order> = [],
  goal_faults: Map<GoalId, Int> = Map(),
  load_faults: Map<ContextId, Int> = Map(),     // since the context last loaded
  loaded_at: Map<ContextId, Duration> = Map(),  // when that was
  last_tries: Map<Request, LastTry> = Map(),
}
  claim @ledger.states.size == @goals.goals.size
  claim indexes_waiting(@backlog, @ledger.states, @goals)

  // A goal is running just while one checker is trying it, and that checker holds its assumptions.
  claim every goal: GoalId {
    @slots.count(slot => slot.is_trying(goal))
      == if @ledger.states.get(Int(goal)) is some(:running) { 1 } else { 0 }
  }
  claim every slot in @slots {
    if slot is :running(checker) and checker.session.pending is some(:attempt(goal)) {
      Int(goal) < @goals.goals.size and checker.session.held == @goals.needs(goal)
    }
  }

  claim every slot in @slots {
    if slot is :running(checker) and checker.just_loaded is some(loaded) {
      checker.session.pending is none and checker.session.held.last() == loaded.context
    }
  }

  // A goal is never blocked by an assumption that isn't one of its own.
  claim every goal: GoalId, _ in @goals.goals {
    if @state(goal) is some(:settled(:blocked(context, _))) { @goals.needs(goal).has(context) }
  }

  // A repeat is never tried, and no other goal is proved by assumption.
  claim every goal: GoalId, _ in @goals.goals {
    match @state(goal) {
      some(:settled(:by_assumption(source))) => @goals.repeats.get(goal) == source
      some(:waiting | :settled(:blocked(_, _) | :interrupted)) => true
      else => not @goals.repeats.has(goal)
    }
  }

  // No repeat is left waiting once a checker holds its assumptions.
  claim every slot in @slots {
    if slot is :running(checker) {
      every id: GoalId, goal in @goals.goals {
        if @goals.repeats.has(id) and checker.session.held.has(goal.context) {
          @state(id) is some(:settled(_))
        }
      }
    }
  }

  // A goal that has used up all but its last try waits with that try reserved.
  claim every goal: GoalId {
    if @state(goal) is some(:waiting) and @goal_faults.get(goal) is some(faults) {
      faults <= @policy.retries and (faults < @policy.retries or @last_tries.has(:attempt(goal)))
    }
  }

  claim every method {
    identical(@goals, old @goals) and @policy == old @policy and @slots.size == old @slots.size
  }

  // An outcome never changes.
  claim every method {
    every goal: GoalId {
      if (old self).state(goal) is some(:settled(_)) { @state(goal) == (old self).state(goal) }
    }
  }

  // Once a run has begun, nothing but a line from a checker makes a proof or a refutation.
  claim every method except [hear] {
    every goal: GoalId {
      if @state(goal) is some(:settled(:proved(_) | :by_assumption(_) | :refuted(_))) {
        @state(goal) == (old self).state(goal)
      }
    }
  }

  // A checker's stack is never forgotten while it's in use, and one that's lost isn't used again.
  claim every method except [hear, note_end, interrupt] { @keeps_stacks(old self) }

// How often an idle checker reconsiders, since the others' requests become overdue as time passes.
const rethink_interval = 20ms

// A checker that closes its pipes after a verdict has as good as exited, however long it takes.
const hang_up = Fault.ended("closed its input and output")

pub fn Dispatcher.new(
  take goals: Tree,
  policy: Policy,
  reused: Map<GoalId, Finding> = Map(),
) -> Dispatcher {
  // A reused goal has its verdict from the start, or its proof by assumption. Every other waits.
  claim every goal: GoalId, _ in result.goals.goals {
    match reused.get(goal) {
      some(_) if result.goals.repeats.get(goal) is some(source) =>
        result.state(goal) == :settled(:by_assumption(source))
      some(:proved(note)) => result.state(goal) == :settled(:proved(note))
      some(:refuted(note)) => result.state(goal) == :settled(:refuted(note))
      none => result.state(goal) == :waiting
    }
  }

  waiting = Backlog.new(goals, reused)
  Dispatcher {
    ledger: Ledger.new(goals, reused),
    policy,
    timings: Timings.new(goals, waiting),
    slots: List.filled(min(policy.jobs, waiting.goal_count()), Slot.vacant),
    backlog: waiting,
    goals,
  }
}

pub fn Dispatcher.is_finished(self) -> Bool {
  claim result == @ledger.states.all(state => state is :settled(_))

  @backlog.goal_count() == 0
    and not @slots.any(
      slot => slot is :running(checker) and checker.session.pending is some(:attempt(_))
    )
}

// Finds work for the idle checkers, and returns what has to be done.
pub fn Dispatcher.plan(edit self, now: Duration) -> List<Order> {
  claim @only_begins_goals(old self)

  @pursue_last_tries(now)
  for index in 0..@slots.size {
    invariant @only_begins_goals(old self) and @keeps_stacks(old self)

    @keep_course(SlotId(index), now)
  }

  while @best_move(now) is some((slot, goal)) { @step_toward(slot, goal, now) }

  @end_standstill(now)
  replace(edit @orders, [])
}

// Notes that a slot's request has been written, which may be well after it was planned.
pub fn Dispatcher.note_sent(edit self, slot: SlotId, now: Duration) {
  claim @ledger == old @ledger

  :running(checker) = edit @slots[slot] else panic("only a running checker is sent a request")
  checker.sent_at = now
}

// How long `enforce_limits` and `plan` can wait, if no checker does anything.
pub fn Dispatcher.patience(self, now: Duration) -> Duration {
  var patience = forever
  for slot: SlotId, state in @slots {
    if @deadline(slot) is some(deadline) {
      patience = min(patience, deadline - now)
    } else if state is not :dying(_) and @backlog.goal_count() > 0 {
      patience = min(patience, rethink_interval)
    }
  }

  max(patience, 0s)
}

// Takes one whole line that a checker printed.
pub fn Dispatcher.hear(edit self, slot: SlotId, line: Str, now: Duration) {
  claim if (old @slots)[Int(slot)] is :running(asked) and not protocol.is_comment(line) {
    if protocol.parse_reply(line) is some(said) and said.number == asked.session.last_number {
      @follows_reply(old self, asked, said, stray(line))
    } else {
      @follows_loss(old self, :running(asked), stray(line))
    }
  } else {
    @ledger == old @ledger
  }

  // A stack changes by just what its own checker acknowledges.
  claim @slots == (old @slots).with_item_at(Int(slot), @slots[slot])
  claim if (old @slots)[Int(slot)] is :running(before) and @slots[slot] is :running(after) {
    held = before.session.held
    is_ok = not protocol.is_comment(line) and protocol.parse_reply(line)?.answer == :ok
    match before.session.pending {
      some(:load(context)) if is_ok => after.session.held == held + [context]
      some(:retract) if is_ok => after.session.held == held[..held.size - 1]
      else => after.session.held == held
    }
  }

  :running(checker) = edit @slots[slot] else return
  if protocol.is_comment(line) { return }
  (some(request), some(reply)) =
    (checker.session.pending, protocol.parse_reply(line)) else return @kill(slot, stray(line), now)

  took = now - checker.asked_at
  match checker.session.hear(reply) {
    :loaded(context) => {
      earlier_faults = @load_faults.swap_remove(context) else 0
      checker.just_loaded = Loaded { context, earlier_faults }
      @loaded_at[context] = now
      _ = @last_tries.swap_remove(request)
      prove_repeats(context, edit @ledger, edit @backlog, @goals)
    }
    :rejected(context) => @block(context, :rejected(excerpt(reply.note)))
    :retracted => {}
    :proved(goal) => @ledger.settle(goal, :proved(reply.note))
    :refuted(goal) => @ledger.settle(goal, :refuted(reply.note))
    :gave_up(goal) => @ledger.settle(goal, :gave_up(reply.note))
    :off_protocol => return @kill(slot, stray(line), now)
  }

  @timings.record(request, took, @goals)
}

// Notes that a slot's process is gone, or never started. `how` finishes "the checker ...".
pub fn Dispatcher.note_end(edit self, slot: SlotId, how: Str, now: Duration) {
  claim @follows_loss(old self, (old @slots)[Int(slot)], :ended(how))
  claim @slots == (old @slots).with_item_at(Int(slot), :vacant)

  if @slots[slot] is :running(_) { @recover(slot, :ended(how), now) }
  @slots[slot] = :vacant
}

// Ends the run early, once every process is gone.
pub fn Dispatcher.interrupt(edit self) {
  claim @ledger.states.all(state => state is :settled(_))

  @ledger.interrupt()
  @backlog = Backlog.empty(@goals)
  @slots = List.filled(@slots.size, Slot.vacant)
}

// The checkers that `enforce_limits` would give up on.
pub fn Dispatcher.out_of_time(self, now: Duration) -> List<SlotId> {
  List.filled_by(@slots.size, index => SlotId(index)).filter(slot => @is_out_of_time(slot, now))
}

// Gives up on the checkers that were out of time at `now`. Replies up to then must have been heard.
// `hung_up` has those that have closed both their input and their output.
pub fn Dispatcher.enforce_limits(edit self, now: Duration, hung_up: [SlotId]) {
  claim every goal: GoalId { @follows_timeouts(old self, goal, now, hung_up) }
  claim every slot in @slots { slot.is_in_time(@policy, now) }

  for index in 0..@slots.size {
    // The slots so far are in time, and the rest are untouched.
    invariant every done in 0..index { @slots[done].is_in_time(@policy, now) }
    invariant every later in index..@slots.size { @slots[later] == (old @slots)[later] }
    invariant every goal: GoalId { @follows_timeouts(old self, goal, now, hung_up) }

    slot = SlotId(index)
    if not @is_out_of_time(slot, now) { continue }
    has_verdict = @slots[slot] is :running(checker) and not checker.session.is_fresh
    @kill(slot, if has_verdict and hung_up.has(slot) { hang_up } else { :timed_out }, now)
  }
}

fn Dispatcher.is_out_of_time(self, slot: SlotId, now: Duration) -> Bool {
  @deadline(slot) is some(deadline) and now >= deadline
}

fn Dispatcher.deadline(self, slot: SlotId) -> Duration? {
  :running(checker) = @slots[slot] else return none
  request = try checker.session.pending
  checker.sent_at + if request is :attempt(_) { @policy.goal_timeout } else { @policy.load_timeout }
}

// An idle checker sticks to its destination while goals wait there, and otherwise stops where it
// is.
fn Dispatcher.keep_course(edit self, slot: SlotId, now: Duration) {
  :running(checker) = edit @slots[slot] else return
  if checker.session.pending is not none { return }
  reserved: List<Request> = if checker.session.is_fresh { [] } else { @last_tries.keys() }
  if @backlog.at(checker.destination).first_own_goal(reserved) is some(goal) {
    @step_toward(slot, goal, now)
  } else {
    top = checker.session.held.last() else panic("an idle checker holds at least the root")
    checker.destination = top
    checker.just_loaded = none
  }
}

fn Dispatcher.best_move(self, now: Duration) -> (SlotId, GoalId)? {
  barred = @load_faults.keys().filter(context => @is_out_of_retries(context))

  // A context's last try has to wait until its rivals are gone.
  if @slots.any(
    slot => slot is :dying(_) and barred.any(context => slot.takes_up(context, @goals))
  ) {
    return none
  }

  var candidates = List<SlotId>(), positions = List<Position>()
  for slot: SlotId, state in @slots {
    positions.push(match state {
      :dying(_) => continue
      :vacant => Position { held: [], destination: none }
      :running(checker) => Position {
        held: checker.session.held,
        destination: checker.destination,
        request: checker.session.pending,
        elapsed: now - checker.asked_at,
      }
    })

    candidates.push(slot)
  }

  situation = Situation {
    goals: @goals,
    backlog: @backlog,
    timings: @timings,
    positions,
    barred,
    reserved: @last_tries.keys(),
    reload_weight: @policy.reload_weight,
  }

  chosen = try situation.best_assignment()
  (candidates[chosen.position], chosen.goal)
}

// A goal keeps waiting until it's tried, so another checker may get to it first.
fn Dispatcher.step_toward(edit self, slot: SlotId, goal: GoalId, now: Duration) {
  claim @only_begins_goals(old self)

  // The request on record is the one that goes to this checker.
  claim @slots[slot] is :running(asked)
    and asked.session.pending is some(sent)
    and @orders.last()
      == :send(slot, protocol.request_line(asked.session.last_number, sent, @goals))

  destination = @goals.goals[goal].context
  if @slots[slot] is :vacant {
    @slots[slot] =
      :running(Checker { session: Session.new(), destination, asked_at: now, sent_at: now })
    @orders.push(:start(slot))
  }

  :running(checker) = edit @slots[slot] else panic("a dying checker isn't given work")
  checker.destination = destination
  checker.asked_at = now
  checker.sent_at = now
  checker.just_loaded = none
  @orders.push(:send(slot, checker.session.step_toward(goal, @goals)))
  request = checker.session.pending else panic("a step makes a request")
  match request {
    :load(context) => @note_load(slot, context)
    :retract => @effort.retracts += 1
    :attempt(_) => {
      @ledger.begin(goal)
      @backlog.remove(goal, @goals)
      _ = @last_tries.swap_remove(request)
    }
  }
}

fn Dispatcher.note_load(edit self, slot: SlotId, context: ContextId) {
  if context == root { @effort.starts += 1 } else { @effort.loads += 1 }
  had_rival = @slots.count(other => other.takes_up(context, @goals)) > 1
  :running(checker) = edit @slots[slot] else panic("only a running checker loads")
  checker.had_rival = had_rival
}

// A goal that repeats an assumption waits until a checker has accepted all of its assumptions,
// since a rejection of any would block it. It's settled before that checker could be sent it.
fn prove_repeats(accepted: ContextId, edit outcomes: Ledger, edit waiting: Backlog, goals: Tree) {
  proved require outcomes.states.size == goals.goals.size
  proved require indexes_waiting(waiting, outcomes.states, goals)
  claim indexes_waiting(waiting, outcomes.states, goals)
  claim proves_only_repeats(outcomes, old outcomes, accepted, goals)

  repeats = waiting.at(accepted).own_repeats.keys()
  for done, goal in repeats {
    invariant outcomes.states.size == goals.goals.size
    invariant indexes_waiting(waiting, outcomes.states, goals)
    invariant every other: GoalId, _ in goals.goals {
      if repeats[..done].has(other) and goals.repeats.get(other) is some(source) {
        outcomes.state(other) == :settled(:by_assumption(source))
      } else {
        outcomes.state(other) == (old outcomes).state(other)
      }
    }

    outcomes.prove_by_assumption(goal, goals.repeats[goal])
    waiting.remove(goal, goals)
  }
}

fn stray(line: Str) -> Fault { :off_protocol(excerpt(printf.replace_control_chars(line))) }

fn Dispatcher.kill(edit self, slot: SlotId, fault: Fault, now: Duration) {
  claim @orders == old @orders + [:kill(slot)]

  @orders.push(:kill(slot))
  @recover(slot, fault, now)
}

// Blames a checker's loss on what it was doing. Its replacement is routed like any new checker,
// which rebuilds as much of the context as the remaining goals need.
fn Dispatcher.recover(edit self, slot: SlotId, fault: Fault, now: Duration) {
  claim @slots[slot] is :dying(_) and @slots == (old @slots).with_item_at(Int(slot), @slots[slot])
  claim @follows_loss(old self, (old @slots)[Int(slot)], fault)

  // A goal is retried as often as the policy allows, unless it timed out.
  claim if (old @slots)[Int(slot)].suspect() is some(:attempt(goal)) {
    earlier = (old @goal_faults).get(goal) else 0
    @goal_faults.get(goal) == earlier + 1
      and (@state(goal) == :waiting) == (fault is not :timed_out and earlier < @policy.retries)
  }

  :running(lost) = copy @slots[slot] else panic("only a running checker is lost")
  @slots[slot] = :dying(lost.reach())
  @effort.losses += 1
  match lost.session.pending {
    some(:attempt(goal)) => {
      @goal_faults.get_or_insert(goal, 0) += 1
      if fault is :timed_out or @goal_faults[goal] > @policy.retries {
        @ledger.settle(goal, :fault(fault))
      } else {
        @ledger.put_back(goal)
        @backlog.add(goal, @goals)
        if @goal_faults[goal] == @policy.retries {
          @last_tries[:attempt(goal)] = LastTry(slot, now)
        }
      }
    }
    some(:load(context)) => {
      @blame_load(context, fault, lost)
      @note_failed_load(slot, context, fault, now)
    }
    some(:retract) => {}

    // If this were nobody's fault, a checker that always dies just after an `ok` would be replaced
    // forever.
    none => if lost.just_loaded is some(loaded) {
      @load_faults.get_or_insert(loaded.context, 0) += loaded.earlier_faults
      @blame_load(loaded.context, fault, lost)
      @note_failed_load(slot, loaded.context, fault, now)
    }
  }

  @time_loss(lost, fault, now)
}

fn Dispatcher.time_loss(edit self, lost: Checker, fault: Fault, now: Duration) {
  request = lost.session.pending
  took = if request is none { 0s } else { now - lost.asked_at }
  needed = lost.session.held.filter(context => @backlog.at(context).goal_count > 0)
  is_spent = not lost.session.is_fresh and fault is not :timed_out
  @timings.record_loss(request, took, needed, is_spent, @goals)
}

fn Dispatcher.blame_load(edit self, context: ContextId, fault: Fault, lost: Checker) {
  // Goals are given up on just when the retries are spent, the last try can't have failed for want
  // of what a rival had or because of an earlier verdict, and no other checker could take them.
  claim if ((old @load_faults).get(context) else 0) >= @policy.retries
      and not lost.had_rival
      and (lost.session.is_fresh or fault is :timed_out or @policy.retries == 0)
      and not (old self).is_held_or_loading(context) {
    @blocks_only(old self, context, :fault(fault))
  } else {
    @ledger == old @ledger
  }

  @load_faults.get_or_insert(context, 0) += 1
  may_be_spent = not lost.session.is_fresh and fault is not :timed_out and @policy.retries > 0
  if lost.had_rival or may_be_spent { return }
  if @is_out_of_retries(context) and not @is_held_or_loading(context) {
    @block(context, :fault(fault))
  }
}

fn Dispatcher.is_out_of_retries(self, context: ContextId) -> Bool {
  @load_faults.get(context) is some(faults) and faults > @policy.retries
}

fn Dispatcher.is_held_or_loading(self, context: ContextId) -> Bool {
  // A checker that's trying a goal beneath the context is sure to count.
  claim result or every goal: GoalId, _ in @goals.goals {
    if @state(goal) is some(:running) { not @goals.needs(goal).has(context) }
  }

  @slots.any(slot => {
    slot is :running(checker)
      and (checker.session.held.has(context) or checker.session.pending == :load(context))
  })
}

fn Dispatcher.block(edit self, context: ContextId, obstacle: Obstacle) {
  claim @blocks_only(old self, context, obstacle)

  // The backlog follows the ledger a goal at a time. `indexed` is how far it has got.
  spec before = @ledger.states
  spec var indexed = before[..]
  @ledger.block(context, obstacle, @goals)
  beneath = @goals.contexts[context].beneath
  for done, goal in beneath {
    invariant indexed.size == before.size and indexes_waiting(@backlog, indexed, @goals)
    invariant every other: GoalId, _ in @goals.goals {
      indexed[Int(other)]
        == if beneath[..done].has(other) { @ledger.state(other) } else { before[Int(other)] }
    }

    @backlog.remove(goal, @goals)
    spec indexed = indexed.with_item_at(Int(goal), @ledger.state(goal))
  }

  prove every at in 0..indexed.size { indexed[at] == @ledger.state(GoalId(at)) }
  prove indexed == @ledger.states
  _ = @load_faults.swap_remove(context)
}
