// Reads a file of goals, in which each goal is indented beneath its assumptions.
//
//     assume p
//       assume p -> q
//         goal modus-ponens: q
import ./tree { Assumption, ContextId, Goal, Statement, Tree, has_line_break, root }

pub table Mistake | message: LogLine {
  unknown_keyword | "expected `assume STATEMENT` or `goal NAME: STATEMENT`"
  tab_in_indent   | "indent with spaces, and not with tabs"
  stray_indent    | "this line isn't beneath an assumption or level with the lines before it"
  no_separator    | "a goal's name ends with a colon, and the colon needs a space after it"
  bad_name        | "a goal needs a one-word name, and then a colon"
  repeated_name   | "an earlier goal has this name"
  bad_statement   | "a statement can't be empty, or hold a control character or a line break"
  bad_comment     | "a comment has to end with LF or CR LF, and not another kind of line break"
}

pub data InvalidLine { line: Int, mistake: Mistake }

// The lines that are directly beneath one assumption. They all have the same indent.
type Block { indent: Int, context: ContextId }

type Parser {
  tree: Tree,
  names: Set<Text> = Set(),
  open_blocks: List<Block> = [Block { indent: 0, context: root }],
  just_assumed: ContextId? = none,
}

pub fn parse(text: Str) -> Tree {
  var parser = Parser { tree: Tree.new() }
  for index, line in text.lines() {
    if line.is_blank() { continue }
    parser.add_line(line, index + 1) catch mistake { fail InvalidLine { line: index + 1, mistake } }
  }

  take parser.tree
}

fn Parser.add_line(edit self, line: Str, number: Int) {
  if line.trim_start().starts_with("#") {
    if has_line_break(line.trim()) { fail Mistake.bad_comment }  // It could be hiding a goal.
    return
  }

  indent = line.skip(0, " ")
  if line.get(indent) == '\t' { fail Mistake.tab_in_indent }
  context = @move_to_indent(indent)

  (keyword, rest) = line[indent..].cut(' ')
  match keyword {
    "assume" => {
      assumption = Assumption { statement: parse_statement(rest else ""), line: number }
      @just_assumed = @tree.assume(context, assumption)
    }
    "goal" => {
      goal = parse_goal(rest else "", context)
      if not @names.add(goal.name) { fail Mistake.repeated_name }
      @tree.add_goal(goal)
    }
    else => fail Mistake.unknown_keyword
  }
}

// Returns the context of a line with this indent. One that's slightly off is refused, since a
// guess could put a goal under an assumption that its author didn't mean.
fn Parser.move_to_indent(edit self, indent: Int) -> ContextId {
  if @just_assumed.take() is some(context) and @open_blocks.all(open => open.indent < indent) {
    @open_blocks.push(Block { indent, context })
  }

  level = @open_blocks.find_where(open => open.indent == indent) else fail Mistake.stray_indent
  @open_blocks.truncate(level + 1)
  @open_blocks[level].context
}

fn parse_goal(text: Str, context: ContextId) -> Goal {
  separators = [": ", ":\t"].filter_map(separator => text.find_bytes(separator))
  colon = separators.min() else fail Mistake.no_separator
  name = text[..colon].trim()
  if name.is_empty() or name.chars.any(char => char.is_space() or char.is_unsafe_to_print()) {
    fail Mistake.bad_name
  }

  Goal { name, statement: parse_statement(text[colon + 1..]), context }
}

fn parse_statement(text: Str) -> Statement {
  Statement.of(text.trim()) else fail Mistake.bad_statement
}
