// Splits the tree into chains, to tell the loads that helpers repeat from those that they share.
//
// A context's chain goes on through the child that has the longest way down to a goal. Each of its
// other children is a side branch, and begins a chain of its own.
import ./backlog { Backlog }
import ./tree { ContextId, Tree }

// How many contexts of its own chain are above and below a context.
pub data Link { above: Size = 0, below: Size = 0 }

// Leaves out the contexts that no goal is waiting for.
pub fn links(goals: Tree, waiting: Backlog) -> SideTable<ContextId, Link> {
  var found = SideTable<ContextId, Link>.filled(goals.contexts, Link {})
  var steps = List<(ContextId, ContextId)>()

  // A context always comes after its parent.
  for index in reverse 0..goals.contexts.size {
    context = ContextId(index)
    children = waiting.at(context).open_children.keys()
    next = children.max_by(child => found[child].below) else continue
    found[context].below = found[next].below + 1
    steps.push((context, next))
  }

  for _, (context, next) in reverse steps { found[next].above = found[context].above + 1 }
  found
}
