// What a verdict is kept under: a digest of everything that the checker's answer may depend on.
import sha256 { Sha256 }
import ./tree { ContextId, Tree }

// All that's known of which checker a run uses.
pub data Identity { program: Text, arguments: List<Text>, version: Text }

pub type Question = [u8; 32]

// Saved questions depend on these tags.
table Part   | tag: u8 {
  program    | 'p'
  argument   | 'a'
  version    | 'v'
  assumption | 's'
  goal       | 'g'
}

// Adds one part to the digest of those before it. Only the text varies in size, so no two lists of
// parts are spelled alike, and a long chain of assumptions is hashed once for all of its goals.
fn extend(earlier: Question, kind: Part, text: Str) -> Question {
  var hash = Sha256.new()
  hash.add(earlier)
  hash.add([kind.tag])
  hash.digest_with(text)
}

fn Identity.digest(self) -> Question {
  var digest = extend([0; 32], :program, @program)
  for argument in @arguments { digest = extend(digest, :argument, argument) }
  extend(digest, :version, @version)
}

// The question of each goal, in order.
pub fn of_goals(checker: Identity, goals: Tree) -> List<Question> {
  var digests = SideTable<ContextId, Question>.new()
  for context in goals.contexts {
    digests.push(match context.assumption {
      some(assumption) => {
        parent = context.path[context.path.size - 2]
        extend(digests[parent], :assumption, assumption.statement)
      }
      none => checker.digest()
    })
  }

  goals.goals.map(goal => extend(digests[goal.context], :goal, goal.statement))
}
