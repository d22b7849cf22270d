// An index of the waiting goals, so that finding work never takes a search of the whole tree.
import sorted { SortedSet }
import ./tree { ContextId, GoalId, Tree }

// What's waiting at one context and beneath it. A context is open while any goal waits there.
pub data Branch {
  own_goals: SortedSet<GoalId> = SortedSet.new(),
  open_children: SortedSet<ContextId> = SortedSet.new(),
  goal_count: Size = 0,
  open_descendants: Size = 0,
}

pub type Backlog { branches: SideTable<ContextId, Branch> }

// Every goal starts out waiting.
pub fn Backlog.new(goals: Tree) -> Backlog {
  var backlog = Backlog { branches: SideTable.filled_by(goals.contexts, _ => Branch {}) }
  for goal: GoalId, _ in goals.goals { backlog.add(goal, goals) }
  backlog
}

pub fn Backlog.at(self, context: ContextId) -> read Branch { @branches[context] }

pub fn Backlog.add(edit self, goal: GoalId, goals: Tree) {
  if not @branches[goals.goals[goal].context].own_goals.add(goal) { return }
  path = goals.needs(goal)
  var opened = 0
  for depth, context in reverse path {
    @branches[context].open_descendants += opened
    @branches[context].goal_count += 1
    if @branches[context].goal_count == 1 and depth > 0 {
      _ = @branches[path[depth - 1]].open_children.add(context)
      opened += 1
    }
  }
}

// Does nothing if the goal isn't waiting.
pub fn Backlog.remove(edit self, goal: GoalId, goals: Tree) {
  if not @branches[goals.goals[goal].context].own_goals.remove(goal) { return }
  path = goals.needs(goal)
  var closed = 0
  for depth, context in reverse path {
    @branches[context].open_descendants -= closed
    @branches[context].goal_count -= 1
    if @branches[context].goal_count == 0 and depth > 0 {
      _ = @branches[path[depth - 1]].open_children.remove(context)
      closed += 1
    }
  }
}

// Returns the first goal that's met on the way down from `open`.
pub fn Backlog.first_goal(self, open: ContextId) -> GoalId {
  var context = open
  loop {
    if @at(context).own_goals.first() is some(goal) { return goal }
    context = @at(context).open_children.first() else panic("an open context leads to a goal")
  }
}
