// What a verdict is kept under: a digest of everything that the checker's answer may depend on.
import sha256 { Sha256 }
import ./tree { ContextId, Tree }

// All that's known of which checker a run uses.
pub data Identity { program: Text, arguments: List<Text>, version: Text }

pub type Question = [u8; 32]

// Saved questions depend on these tags.
table Part   | tag: u8 {
  program    | 'p'
  argument   | 'a'
  version    | 'v'
  assumption | 's'
  goal       | 'g'
}

// Adds one part to the digest of those before it. Only the text varies in size, so no two lists of
// parts are spelled alike, and a long chain of assumptions is hashed once for all of its goals.
fn extend(earlier: Question, kind: Part, text: Str) -> Question {
  var hash = Sha256.new()
  hash.add(earlier)
  hash.add([kind.tag])
  hash.digest_with(text)
}

fn Identity.digest(self) -> Question {
  var digest = extend([0; 32], :program, @program)
  for argument in @arguments { digest = extend(digest, :argument, argument) }
  extend(digest, :version, @version)
}

// The digest of a checker that has made each assumption on `path`, in order.
spec fn after_assuming(start: Question, path: [ContextId], goals: Tree) -> Question {
  last = path.last() else return start
  earlier = after_assuming(start, path[..path.size - 1], goals)
  assumption = goals.contexts.get(Int(last))?.assumption else return earlier
  extend(earlier, :assumption, assumption.statement)
}

// The question of each goal, in order.
pub fn of_goals(checker: Identity, goals: Tree) -> List<Question> {
  // It's made of the checker, all the goal's own assumptions and its statement, and nothing else.
  claim result.size == goals.goals.size
  claim every number, goal in goals.goals {
    assumed = after_assuming(checker.digest(), goals.path(goal.context), goals)
    result[number] == extend(assumed, :goal, goal.statement)
  }

  start = checker.digest()
  var digests = SideTable<ContextId, Question>.new()
  for done, context in goals.contexts {
    invariant digests.items.size == done
    invariant every id in 0..done {
      digests.items[id] == after_assuming(start, goals.contexts[id].path, goals)
    }

    digests.push(match context.assumption {
      some(assumption) => {
        parent = context.path[context.path.size - 2]
        extend(digests[parent], :assumption, assumption.statement)
      }
      none => start
    })
  }

  goals.goals.map(goal => extend(digests[goal.context], :goal, goal.statement))
}
