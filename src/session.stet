// The conversation with one running checker, and the stack of assumptions that it holds.
import ./protocol { Reply, Request }
import ./tree { ContextId, GoalId, Tree, root }

// A session lasts as long as its process. A replacement gets a new one, which holds nothing.
pub type Session {
  pub readonly held: List<ContextId> = [],
  pub readonly pending: Request? = none,
  pub readonly last_number: Size = 0,
  pub readonly is_fresh: Bool = true,  // until it gives a verdict
}

pub fn Session.new() -> Session { Session {} }

// Returns the line that brings this checker one step closer to trying `goal`. There's no other way
// to make a request, so no choice of goal can get one tried under the wrong assumptions.
pub fn Session.step_toward(edit self, goal: GoalId, goals: Tree) -> Text {
  require @pending is none
  claim @pending is some(sent) and result == protocol.request_line(@last_number, sent, goals)
  claim @last_number > old @last_number and @held == old @held and @is_fresh == old @is_fresh

  // The goal is tried when the stack is exactly its own, and only then.
  claim (@pending is some(:attempt(_))) == (@held == goals.needs(goal))
  claim if @pending is some(:attempt(tried)) { tried == goal }

  // Nothing is undone that the goal could use, and nothing is loaded that it doesn't need.
  claim if @pending is some(:retract) { not begins_with(goals.needs(goal), @held) }
  claim if @pending is some(:load(next)) { begins_with(goals.needs(goal), @held + [next]) }

  needed = goals.needs(goal)
  request: Request = if @held.size > needed.size or @held != needed[..@held.size] {
    :retract
  } else if @held.size < needed.size {
    :load(needed[@held.size])
  } else {
    :attempt(goal)
  }

  @pending = request
  @last_number += 1
  protocol.request_line(@last_number, request, goals)
}

spec fn begins_with(whole: [ContextId], start: [ContextId]) -> Bool {
  start.size <= whole.size and every at in 0..start.size { whole[at] == start[at] }
}

// What a reply means. After `:off_protocol`, nobody knows what the checker holds.
pub type Progress =
  | loaded(ContextId)
  | rejected(ContextId)
  | retracted
  | proved(GoalId)
  | refuted(GoalId)
  | gave_up(GoalId)
  | off_protocol

pub fn Session.hear(edit self, reply: Reply) -> Progress {
  claim @last_number == old @last_number
  claim @is_fresh == (old @is_fresh and result is not :proved(_) | :refuted(_) | :gave_up(_))

  // A request stays pending until it's properly answered, so that a failure can be put down to it.
  claim if result is :off_protocol {
    @pending == old @pending
  } else {
    reply.number == @last_number and @pending is none
  }

  // A verdict is the checker's own word, about the goal that it was just asked to try.
  claim if result is :proved(goal) { old @pending == :attempt(goal) and reply.answer is :proved }
  claim if result is :refuted(goal) { old @pending == :attempt(goal) and reply.answer is :refuted }
  claim if result is :gave_up(goal) { old @pending == :attempt(goal) and reply.answer is :unknown }
  claim if result is :loaded(context) { old @pending == :load(context) and reply.answer is :ok }
  claim if result is :rejected(context) {
    old @pending == :load(context) and reply.answer is :rejected
  }

  claim if result is :retracted { old @pending == :retract and reply.answer is :ok }

  // The stack changes by what the checker has acknowledged, and by nothing else.
  claim match result {
    :loaded(context) => @held == old @held + [context]
    :retracted => @held == (old @held)[..old @held.size - 1]
    else => @held == old @held
  }

  if reply.number != @last_number { return :off_protocol }
  request = @pending else return :off_protocol
  progress: Progress = match (request, reply.answer) {
    (:load(context), :ok) => {
      @held.push(context)
      :loaded(context)
    }
    (:load(context), :rejected) if context != root => :rejected(context)
    (:retract, :ok) => {
      _ = @held.pop() else panic("an empty stack is never retracted")
      :retracted
    }
    (:attempt(goal), :proved) => :proved(goal)
    (:attempt(goal), :refuted) => :refuted(goal)
    (:attempt(goal), :unknown) => :gave_up(goal)
    else => return :off_protocol
  }

  @pending = none
  if request is :attempt(_) { @is_fresh = false }
  progress
}
