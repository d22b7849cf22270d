// The state of a whole run. It's told what the checkers did and when, and answers with orders. It
// knows nothing about processes or clocks, and `now` is always the time since the run began.
//
// This file has the state, its claims, and what a reply does. The parts have the rest.
part dispatcher/slots, dispatcher/planning, dispatcher/time_limits
part dispatcher/losses, dispatcher/last_tries, dispatcher/specs

import printf
import ./backlog { Backlog }
import ./findings { Finding }
import ./ledger { Fault, Ledger, Obstacle, Outcome, State, excerpt }
import ./load_history { LoadHistory }
import ./protocol { Reply, Request }
import ./routing { Position, ReloadWeight, Situation }
import ./session { Session }
import ./timings { Timings }
import ./tree { ContextId, GoalId, Tree, root }

pub type Jobs = Int where it >= 1
pub type TimeLimit = Duration where it > 0s
pub type Retries = Int where it >= 0

pub data Policy {
  jobs: Jobs,
  goal_timeout: TimeLimit,
  load_timeout: TimeLimit,  // for each request that isn't a goal
  retries: Retries,
  reload_weight: ReloadWeight,
}

// A place for one checker at a time.
pub type SlotId = index of Dispatcher.slots

// A checker that's dismissed has done nothing wrong, and gets time to exit by itself.
pub type Order = start(SlotId) | send(SlotId, Text) | kill(SlotId) | dismiss(SlotId)

// How much was asked of the checkers, and how many of them were lost.
pub data Effort { starts: Size = 0, loads: Size = 0, retracts: Size = 0, losses: Size = 0 }

pub type Dispatcher {
  pub readonly goals: Tree,
  pub readonly ledger: Ledger,
  pub readonly effort: Effort = Effort {},
  policy: Policy,
  backlog: Backlog,
  timings: Timings,
  slots: List<Slot>,
  orders: List<Order> = [],
  goal_faults: Map<GoalId, Int> = Map(),
  load_history: LoadHistory = LoadHistory.new(),
  last_tries: Map<Request, LastTry> = Map(),
}
  claim @ledger.states.size == @goals.goals.size
  claim indexes_waiting(@backlog, @ledger.states, @goals)

  // A goal is running just while one checker is trying it, and that checker holds its assumptions.
  claim every goal: GoalId {
    @slots.count(slot => slot.is_trying(goal))
      == if @ledger.states.get(Int(goal)) is some(:running) { 1 } else { 0 }
  }
  claim every slot in @slots {
    if slot is :running(checker) and checker.session.pending is some(:attempt(goal)) {
      Int(goal) < @goals.goals.size and checker.session.held == @goals.needs(goal)
    }
  }

  claim every slot in @slots {
    if slot is :running(checker) and checker.just_loaded is some(loaded) {
      checker.session.pending is none and checker.session.held.last() == loaded
    }
  }

  // A goal is never blocked by an assumption that isn't one of its own.
  claim every goal: GoalId, _ in @goals.goals {
    if @state(goal) is some(:settled(:blocked(context, _))) { @goals.needs(goal).has(context) }
  }

  // A repeat is never tried, and no other goal is proved by assumption.
  claim every goal: GoalId, _ in @goals.goals {
    match @state(goal) {
      some(:settled(:by_assumption(source))) => @goals.repeats.get(goal) == source
      some(:waiting | :settled(:blocked(_, _) | :interrupted)) => true
      else => not @goals.repeats.has(goal)
    }
  }

  // No repeat is left waiting once a checker holds its assumptions.
  claim every slot in @slots {
    if slot is :running(checker) {
      every id: GoalId, goal in @goals.goals {
        if @goals.repeats.has(id) and checker.session.held.has(goal.context) {
          @state(id) is some(:settled(_))
        }
      }
    }
  }

  // A goal that has used up all but its last try waits with that try reserved.
  claim every goal: GoalId {
    if @state(goal) is some(:waiting) and @goal_faults.get(goal) is some(faults) {
      faults <= @policy.retries and (faults < @policy.retries or @last_tries.has(:attempt(goal)))
    }
  }

  claim every method {
    identical(@goals, old @goals) and @policy == old @policy and @slots.size == old @slots.size
  }

  // An outcome never changes.
  claim every method {
    every goal: GoalId {
      if (old self).state(goal) is some(:settled(_)) { @state(goal) == (old self).state(goal) }
    }
  }

  // Once a run has begun, nothing but a line from a checker makes a proof or a refutation.
  claim every method except [hear] {
    every goal: GoalId {
      if @state(goal) is some(:settled(:proved(_) | :by_assumption(_) | :refuted(_))) {
        @state(goal) == (old self).state(goal)
      }
    }
  }

  // A checker's stack is never forgotten while it's in use, and one that's lost isn't used again.
  claim every method except [hear, note_end, interrupt] { @keeps_stacks(old self) }

pub fn Dispatcher.new(
  take goals: Tree,
  policy: Policy,
  reused: Map<GoalId, Finding> = Map(),
) -> Dispatcher {
  // A reused goal has its verdict from the start, or its proof by assumption. Every other waits.
  claim every goal: GoalId, _ in result.goals.goals {
    match reused.get(goal) {
      some(_) if result.goals.repeats.get(goal) is some(source) =>
        result.state(goal) == :settled(:by_assumption(source))
      some(:proved(note)) => result.state(goal) == :settled(:proved(note))
      some(:refuted(note)) => result.state(goal) == :settled(:refuted(note))
      none => result.state(goal) == :waiting
    }
  }

  waiting = Backlog.new(goals, reused)
  Dispatcher {
    ledger: Ledger.new(goals, reused),
    policy,
    timings: Timings.new(goals, waiting),
    slots: List.filled(min(policy.jobs, waiting.goal_count()), Slot.vacant),
    backlog: waiting,
    goals,
  }
}

pub fn Dispatcher.is_finished(self) -> Bool {
  claim result == @ledger.states.all(state => state is :settled(_))

  @backlog.goal_count() == 0
    and not @slots.any(
      slot => slot is :running(checker) and checker.session.pending is some(:attempt(_))
    )
}

// Takes one whole line that a checker printed.
pub fn Dispatcher.hear(edit self, slot: SlotId, line: Str, now: Duration) {
  claim if (old @slots)[Int(slot)] is :running(asked) and not protocol.is_comment(line) {
    if protocol.parse_reply(line) is some(said) and said.number == asked.session.last_number {
      @follows_reply(old self, asked, said, stray(line))
    } else {
      @follows_loss(old self, :running(asked), stray(line))
    }
  } else {
    @ledger == old @ledger
  }

  // A stack changes by just what its own checker acknowledges.
  claim @slots == (old @slots).with_item_at(Int(slot), @slots[slot])
  claim if (old @slots)[Int(slot)] is :running(before) and @slots[slot] is :running(after) {
    held = before.session.held
    is_ok = not protocol.is_comment(line) and protocol.parse_reply(line)?.answer == :ok
    match before.session.pending {
      some(:load(context)) if is_ok => after.session.held == held + [context]
      some(:retract) if is_ok => after.session.held == held[..held.size - 1]
      else => after.session.held == held
    }
  }

  :running(checker) = edit @slots[slot] else return
  if protocol.is_comment(line) { return }
  (some(request), some(reply)) =
    (checker.session.pending, protocol.parse_reply(line)) else return @kill(slot, stray(line), now)

  took = now - checker.asked_at
  match checker.session.hear(reply) {
    :loaded(context) => {
      checker.just_loaded = context
      @load_history.note_ok(context, slot, now)
      _ = @last_tries.swap_remove(request)
      prove_repeats(context, edit @ledger, edit @backlog, @goals)
    }
    :rejected(context) => @block(context, :rejected(excerpt(reply.note)))
    :retracted => {}
    :proved(goal) => @ledger.settle(goal, :proved(reply.note))
    :refuted(goal) => @ledger.settle(goal, :refuted(reply.note))
    :gave_up(goal) => @ledger.settle(goal, :gave_up(reply.note))
    :off_protocol => return @kill(slot, stray(line), now)
  }

  @timings.record(request, took, @goals)
}

// Notes that a slot's process is gone, or never started. `how` finishes "the checker ...".
pub fn Dispatcher.note_end(edit self, slot: SlotId, how: Str, now: Duration) {
  claim @follows_loss(old self, (old @slots)[Int(slot)], :ended(how))
  claim @slots == (old @slots).with_item_at(Int(slot), :vacant)

  if @slots[slot] is :running(_) { @recover(slot, :ended(how), now) }
  @slots[slot] = :vacant
}

// Ends the run early, once every process is gone.
pub fn Dispatcher.interrupt(edit self) {
  claim @ledger.states.all(state => state is :settled(_))

  @ledger.interrupt()
  @backlog = Backlog.empty(@goals)
  @slots = List.filled(@slots.size, Slot.vacant)
}

// A goal that repeats an assumption waits until a checker has accepted all of its assumptions,
// since a rejection of any would block it. It's settled before that checker could be sent it.
fn prove_repeats(accepted: ContextId, edit outcomes: Ledger, edit waiting: Backlog, goals: Tree) {
  proved require outcomes.states.size == goals.goals.size
  proved require indexes_waiting(waiting, outcomes.states, goals)
  claim indexes_waiting(waiting, outcomes.states, goals)
  claim proves_only_repeats(outcomes, old outcomes, accepted, goals)

  repeats = waiting.at(accepted).own_repeats.keys()
  for done, goal in repeats {
    invariant outcomes.states.size == goals.goals.size
    invariant indexes_waiting(waiting, outcomes.states, goals)
    invariant every other: GoalId, _ in goals.goals {
      if repeats[..done].has(other) and goals.repeats.get(other) is some(source) {
        outcomes.state(other) == :settled(:by_assumption(source))
      } else {
        outcomes.state(other) == (old outcomes).state(other)
      }
    }

    outcomes.prove_by_assumption(goal, goals.repeats[goal])
    waiting.remove(goal, goals)
  }
}

fn stray(line: Str) -> Fault { :off_protocol(excerpt(printf.replace_control_chars(line))) }

fn Dispatcher.block(edit self, context: ContextId, obstacle: Obstacle) {
  claim @blocks_only(old self, context, obstacle)

  // The backlog follows the ledger a goal at a time. `indexed` is how far it has got.
  spec before = @ledger.states
  spec var indexed = before[..]
  @ledger.block(context, obstacle, @goals)
  beneath = @goals.contexts[context].beneath
  for done, goal in beneath {
    invariant indexed.size == before.size and indexes_waiting(@backlog, indexed, @goals)
    invariant every other: GoalId, _ in @goals.goals {
      indexed[Int(other)]
        == if beneath[..done].has(other) { @ledger.state(other) } else { before[Int(other)] }
    }

    @backlog.remove(goal, @goals)
    spec indexed = indexed.with_item_at(Int(goal), @ledger.state(goal))
  }

  prove every at in 0..indexed.size { indexed[at] == @ledger.state(GoalId(at)) }
  prove indexed == @ledger.states
  @load_history.clear_faults(context)
}
