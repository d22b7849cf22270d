// The goals, arranged by the beginnings that their lists of assumptions share.

pub type ContextId = index of Tree.contexts
pub type GoalId = index of Tree.goals

// Whether an editor or a checker might take the text for more than one line.
pub fn has_line_break(text: Str) -> Bool {
  text.chars.any(char => char is '\n'..='\r' | '\u{85}' | '\u{2028}' | '\u{2029}')
}

// An assumption or a goal in the checker's language. A control character could end the request's
// line early, and the checker would take the rest for another request.
pub type Statement = Text
  where it.size > 0 and it.bytes.all(byte => byte >= ' ' or byte == '\t') and not has_line_break(it)

pub data Assumption { statement: Statement, line: Int }
pub data Goal { name: Text, statement: Statement, context: ContextId }

// A list of assumptions. The root is the empty list, which a checker holds as soon as it has
// started. Every other context adds one assumption to its parent.
pub data Context {
  assumption: Assumption?,
  path: List<ContextId>,  // the contexts from the root down to this one
  beneath: List<GoalId>,  // the goals that are here or deeper
}

pub type Tree {
  pub readonly contexts: List<Context>,
  pub readonly goals: List<Goal>,
  pub readonly repeats: Map<GoalId, ContextId> = Map(),  // empty until `mark_repeats`
  children: Map<(ContextId, Text), ContextId>,
}
  claim @goals.size <= 1 << 32 and @contexts.size <= 1 << 32  // Each has an id.
  claim every goal in @goals { Int(goal.context) < @contexts.size }
  claim every context in @contexts {
    every step in context.path { Int(step) < @contexts.size }
  }

  // A path runs from the root to its own context, and each step after the root has an assumption.
  claim @contexts.size > 0 and @contexts[root].path == [root]
  claim every id: ContextId, context in @contexts {
    context.path.first() == root
      and context.path.last() == id
      and not context.path[1..].has(root)
      and (context.assumption is none) == (id == root)
  }

  // Each step of a path is the context whose own path ends there.
  claim every context in @contexts {
    every depth, step in context.path { @contexts[step].path == context.path[..depth + 1] }
  }

  // `children` finds just the context that adds a statement to a parent, and leaves none out.
  claim every (parent, statement), child in @children { @adds(child, parent, statement) }
  claim every child: ContextId, parent: ContextId, statement: Text {
    if @adds(child, parent, statement) { @children.get((parent, statement)) == child }
  }

  // `beneath` has all the goals whose paths go through a context, and no others.
  claim every context: ContextId, goal: GoalId {
    if Int(context) < @contexts.size {
      @contexts[context].beneath.has(goal)
        == (Int(goal) < @goals.size and @contexts[@goals[goal].context].path.has(context))
    }
  }

  // A goal is marked only with one of its own assumptions, which has exactly its text.
  claim every goal, source in @repeats {
    Int(goal) < @goals.size
      and @contexts[@goals[goal].context].path.has(source)
      and @statement(source) == @goals[goal].statement
  }

pub const root = ContextId(0)

// Whether `child` is `parent` with `statement` assumed last.
spec fn Tree.adds(self, child: ContextId, parent: ContextId, statement: Text) -> Bool {
  Int(child) < @contexts.size
    and Int(parent) < @contexts.size
    and @contexts[child].path == @contexts[parent].path + [child]
    and @statement(child) == statement
}

spec fn Tree.statement(self, context: ContextId) -> Text? {
  if Int(context) < @contexts.size and @contexts[context].assumption is some(assumption) {
    assumption.statement
  } else {
    none
  }
}

// What a checker that holds `context` has assumed, in order. The root's step assumes nothing.
spec fn Tree.statements(self, context: ContextId) -> [Text?] {
  if Int(context) < @contexts.size {
    @contexts[context].path.map(step => @statement(step))
  } else {
    []
  }
}

pub fn Tree.new() -> Tree {
  claim result.goals.is_empty() and result.statements(root) == [none]

  top = Context { assumption: none, path: [root], beneath: [] }
  Tree { contexts: [top], goals: [], children: Map() }
}

// Returns the context that adds `assumption` to `parent`, which is new unless the same statement
// was already assumed there.
pub fn Tree.assume(edit self, parent: ContextId, assumption: Assumption) -> ContextId {
  claim @statements(result) == (old self).statements(parent) + [assumption.statement]

  // No earlier goal or context gets other assumptions.
  claim @goals == old @goals
  claim every id: ContextId, context in old @contexts {
    @path(id) == context.path and @statements(id) == (old self).statements(id)
  }

  // The beginning is shared, and so is the whole list if it was there already.
  claim @path(result) == (old self).path(parent) + [result]
  claim every known: ContextId {
    if (old self).adds(known, parent, assumption.statement) { result == known }
  }

  key: (ContextId, Text) = (parent, assumption.statement)
  if @children.get(key) is some(known) { return known }

  child = ContextId(@contexts.size)
  @contexts.push(Context { assumption, path: @contexts[parent].path + [child], beneath: [] })
  @children[key] = child
  child
}

pub fn Tree.add_goal(edit self, goal: Goal) {
  claim @goals == old @goals + [goal] and @contexts.size == old @contexts.size
  claim every other: ContextId, context in old @contexts {
    @path(other) == context.path and @contexts[other].assumption == context.assumption
  }

  id = GoalId(@goals.size)
  path = copy @contexts[goal.context].path
  for done, context in path {
    invariant every other: ContextId, listed: GoalId {
      if Int(other) < @contexts.size {
        @contexts[other].beneath.has(listed)
          == ((old self).contexts[other].beneath.has(listed)
            or (listed == id and path[..done].has(other)))
      }
    }

    @contexts[context].beneath.push(id)
  }

  @goals.push(goal)
}

pub fn Tree.path(self, context: ContextId) -> [ContextId] { @contexts[context].path }

// What a checker has to hold, from the bottom of its stack to the top, to try `goal`.
pub fn Tree.needs(self, goal: GoalId) -> [ContextId] {
  claim result.map(step => @statement(step)) == @statements(@goals[goal].context)

  @path(@goals[goal].context)
}

// Marks each goal that repeats one of its assumptions, to be proved by that and never tried.
pub fn Tree.mark_repeats(edit self) {
  claim @goals == old @goals and @contexts == old @contexts
  claim every id: GoalId, goal in @goals {
    @repeats.get(id) == innermost(goal.statement, @needs(id), @contexts)
  }

  for id: GoalId, goal in @goals {
    source = innermost(goal.statement, @contexts[goal.context].path, @contexts) else continue
    @repeats[id] = source
  }
}

fn innermost(statement: Str, path: [ContextId], contexts: [Context]) -> ContextId? {
  // If any step assumes the statement, the result is that step or a deeper one.
  claim every depth, step in path {
    if contexts.get(Int(step))?.assumption is some(assumed) and assumed.statement == statement {
      result is some(found) and path[depth..].has(found)
    }
  }

  path.last_where(step => contexts[Int(step)].assumption?.statement == statement)
}
