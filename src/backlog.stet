// An index of the waiting goals, so that finding work never takes a search of the whole tree.
import sorted { SortedMap, SortedSet }
import ./findings { Finding }
import ./protocol { Request }
import ./tree { ContextId, GoalId, Tree, root }

// What's waiting at one context and beneath it. A context is open while any goal waits there.
pub data Branch {
  own_goals: SortedMap<GoalId, ()> = SortedMap.new(),    // a proof can't see into a SortedSet
  own_repeats: SortedMap<GoalId, ()> = SortedMap.new(),  // those that won't be tried
  open_children: SortedSet<ContextId> = SortedSet.new(),
  goal_count: Size = 0,
  try_count: Size = 0,  // the goals that aren't repeats, and so take time
  open_descendants: Size = 0,
}

pub fn Branch.own_try_count(self) -> Size { @own_goals.size - @own_repeats.size }

pub fn Branch.first_own_goal(self, reserved: [Request] = []) -> GoalId? {
  @own_goals.iter().first_where(entry => not reserved.has(:attempt(entry.key)))?.key
}

pub type Backlog { branches: SideTable<ContextId, Branch> }
  claim @branches.items.size > 0
  claim every branch in @branches.items {
    branch.own_goals.is_valid() and branch.own_repeats.is_valid()
  }

// Whether this is an index of `goals`, with each goal listed only at its own context.
pub spec fn Backlog.fits(self, goals: Tree) -> Bool {
  @branches.items.size == goals.contexts.size and every context: ContextId, goal: GoalId {
    is_listed_as_repeat = @branches.items.get(Int(context)) is some(at) and at.own_repeats.has(goal)
    if @lists(context, goal) {
      Int(goal) < goals.goals.size
        and goals.goals[goal].context == context
        and is_listed_as_repeat == goals.repeats.has(goal)
    } else {
      not is_listed_as_repeat
    }
  }
}

pub spec fn Backlog.lists(self, context: ContextId, goal: GoalId) -> Bool {
  Int(context) < @branches.items.size and @branches[context].own_goals.has(goal)
}

pub spec fn Backlog.has(self, goal: GoalId, goals: Tree) -> Bool {
  Int(goal) < goals.goals.size and @lists(goals.goals[goal].context, goal)
}

pub fn Backlog.empty(goals: Tree) -> Backlog {
  claim result.fits(goals) and result.goal_count() == 0
  claim every goal: GoalId { not result.has(goal, goals) }

  Backlog { branches: SideTable.filled_by(goals.contexts, _ => Branch {}) }
}

// Every goal starts out waiting, unless its verdict is reused.
pub fn Backlog.new(goals: Tree, reused: Map<GoalId, Finding> = Map()) -> Backlog {
  claim result.fits(goals)
  claim result.goal_count()
    == range_list(0, goals.goals.size).count(number => not reused.has(GoalId(number)))
  claim every goal: GoalId {
    result.has(goal, goals) == (Int(goal) < goals.goals.size and not reused.has(goal))
  }

  var backlog = Backlog.empty(goals)
  for goal: GoalId, _ in goals.goals {
    if not reused.has(goal) { backlog.add(goal, goals) }
  }

  backlog
}

pub fn Backlog.at(self, context: ContextId) -> read Branch { @branches[context] }

pub fn Backlog.goal_count(self) -> Size { @at(root).goal_count }

pub fn Backlog.add(edit self, goal: GoalId, goals: Tree) {
  proved require @fits(goals)
  claim @fits(goals)
  claim every other: GoalId {
    @has(other, goals) == (other == goal or (old self).has(other, goals))
  }

  claim @goal_count() == (old self).goal_count() + if (old self).has(goal, goals) { 0 } else { 1 }

  home = goals.goals[goal].context
  if @branches[home].own_goals.put(goal, ()) is not none { return }
  is_repeat = goals.repeats.has(goal)
  if is_repeat { _ = @branches[home].own_repeats.put(goal, ()) }
  path = goals.needs(goal)
  var opened = 0
  for depth, context in reverse path {
    invariant @branches[root].goal_count == (old self).goal_count() + if depth == 0 { 1 } else { 0 }

    prove (context == root) == (depth == 0)
    @branches[context].open_descendants += opened
    @branches[context].goal_count += 1
    if not is_repeat { @branches[context].try_count += 1 }
    if @branches[context].goal_count == 1 and depth > 0 {
      _ = @branches[path[depth - 1]].open_children.add(context)
      opened += 1
    }
  }
}

// Does nothing if the goal isn't waiting.
pub fn Backlog.remove(edit self, goal: GoalId, goals: Tree) {
  proved require @fits(goals)
  claim @fits(goals)
  claim every other: GoalId {
    @has(other, goals) == (other != goal and (old self).has(other, goals))
  }

  claim @goal_count() == (old self).goal_count() - if (old self).has(goal, goals) { 1 } else { 0 }

  home = goals.goals[goal].context
  if @branches[home].own_goals.remove(goal) is none { return }
  is_repeat = @branches[home].own_repeats.remove(goal) is not none
  path = goals.needs(goal)
  var closed = 0
  for depth, context in reverse path {
    invariant @branches[root].goal_count == (old self).goal_count() - if depth == 0 { 1 } else { 0 }

    @branches[context].open_descendants -= closed
    @branches[context].goal_count -= 1
    if not is_repeat { @branches[context].try_count -= 1 }
    if @branches[context].goal_count == 0 and depth > 0 {
      _ = @branches[path[depth - 1]].open_children.remove(context)
      closed += 1
    }
  }
}

// Returns the first goal that's met on the way down from `top`, without any of those requests.
pub fn Backlog.first_goal(self, top: ContextId, reserved: [Request] = []) -> GoalId? {
  var trail: List<ContextId> = [top], dead_ends = Set<ContextId>()
  while trail.pop() is some(context) {
    if not reserved.has(:load(context)) {
      branch = @at(context)
      if branch.first_own_goal(reserved) is some(goal) { return goal }
      if branch.open_children.iter().first_where(child => not dead_ends.has(child)) is some(next) {
        trail.extend([context, next])
        continue
      }
    }

    dead_ends.add(context)
  }

  none
}
