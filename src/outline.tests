import ./layout { goal_block }

// Each goal as "name: assumption, assumption |- statement".
fn sequents(text: Str) -> List<Text> {
  parsed = parse(text)
  parsed.goals.map(goal => {
    assumed = parsed.path(goal.context).filter_map(context => parsed.contexts[context].assumption)
    "{goal.name}: {assumed.map(one => "{one.statement}").join(", ")} |- {goal.statement}"
  })
}

test "a goal has the assumptions that it's indented beneath" {
  text = """
    # a comment
    assume a
      assume b
          goal deep: x: y # z

        # a comment may have any indent
      goal shallow: x
      assume unused
      goal level: x
    goal bare:   x
    """
  expect sequents(text)
    == ["deep: a, b |- x: y # z", "shallow: a |- x", "level: a |- x", "bare:  |- x"]
}

expect sequents("").is_empty()
expect sequents("assume α\r\n goal é: β\r\n") == ["é: α |- β"]
expect parse("assume a\n goal g: x\nassume a\n   goal h: y").contexts.size == 2

expect parse("\nprove x") fails InvalidLine { line: 2, mistake: :unknown_keyword }
expect parse("assume a\n \tgoal g: x") fails InvalidLine { line: 2, mistake: :tab_in_indent }
expect parse(" goal g: x") fails InvalidLine { line: 1, mistake: :stray_indent }
expect parse("goal g: x\n  goal h: y") fails InvalidLine { line: 2, mistake: :stray_indent }

expect parse("assume a\n  assume b\n goal g: x") fails InvalidLine {
  line: 3,
  mistake: :stray_indent,
}

expect parse(each("goal x", "goal g:x", "goal g:", "goal Nat::add x")) fails InvalidLine {
  line: 1,
  mistake: :no_separator,
}

expect parse(each("goal : x", "goal a b: x", "goal g:x y: z")) fails InvalidLine {
  line: 1,
  mistake: :bad_name,
}

expect parse("goal g: x\ngoal g: y") fails InvalidLine { line: 2, mistake: :repeated_name }

expect parse("goal Nat::add: x\ngoal Nat::mul: y\ngoal Nat::add: z") fails InvalidLine {
  line: 3,
  mistake: :repeated_name,
}

expect parse(each("assume", "goal g: ", "assume a\r9 retract")) fails InvalidLine {
  line: 1,
  mistake: :bad_statement,
}

expect parse("# saved with CR endings\rgoal g: false\r") fails InvalidLine { line: 1, .. }

type Letter = a | b | c

test "lists of assumptions read back as they were written" (lists: List<List<Letter>>) {
  var text = "", expected = List<Text>()
  for number, letters in lists {
    assumptions = letters.map(letter => "{letter.name}")
    text.add(goal_block(number, assumptions, "x"))
    expected.push("g{number}: {assumptions.join(", ")} |- x")
  }

  expect sequents(text) == expected
}

table Piece | text: Str {
  letter    | "é"
  colon     | ":"
  space     | " "
  tab       | "\t"
}

fn spell(pieces: [Piece]) -> Text { pieces.map(piece => piece.text).join("") }

test "any one-word name and any statement read back as they were written" (
  goals: List<(List<Piece>, List<Piece>)>,
) {
  separator = each(": ", ":\t", " \t:\t ")
  var text = "", names = Set<Text>(), expected = List<Text>()
  for (name_pieces, statement_pieces) in goals {
    name = spell(name_pieces.filter(piece => piece is :letter | :colon))
    statement = spell(statement_pieces)
    if name.is_empty() or statement.is_blank() or not names.add(name) { continue }

    // A space after the name's own colon would end it there.
    ending = if name.ends_with(":") { separator.trim_start() } else { separator }
    text.add("goal  {name}{ending}{statement}\n")
    expected.push("{name}:  |- {statement.trim()}")
  }

  expect sequents(text) == expected
}

test "a goal is read only if a space or a tab follows the colon after its name" (
  pieces: List<Piece>,
) {
  written = "g{spell(pieces)}x"
  parsed = parse("goal {written}") catch _ { return }
  rest = written.trim_prefix(parsed.goals[0].name).trim_start()
  expect rest.starts_with(": ") or rest.starts_with(":\t")
  expect rest[1..].trim() == parsed.goals[0].statement
}

type Width = Int where 1 <= it <= 4
type Edit = open(Letter, Width) | close | goal | comment(Width)

test "blocks of any width end where their indent does" (edits: List<Edit>) {
  var text = "", expected = List<Text>(), blocks = List<(Letter, Width)>()
  for number, step in edits {
    indent = " ".repeat(blocks.sum(block => Int(block.1)))
    match step {
      :open(letter, width) => {
        text.add("{indent}assume {letter.name}\n")
        blocks.push((letter, width))
      }
      :close => _ = blocks.pop()
      :goal => {
        text.add("{indent}goal g{number}: x\n")
        expected.push("g{number}: {blocks.map(block => block.0.name).join(", ")} |- x")
      }
      :comment(width) => text.add("{" ".repeat(width)}# assume z\n")
    }
  }

  expect sequents(text) == expected
}

type Kind = comment | assumption | goal

test "what an editor may show as a line is read as one, or refused" (kinds: List<Kind>) {
  ending = each("\r\n", "\r", "\u{b}", "\u{c}", "\u{85}", "\u{2028}", "\u{2029}")
  var lines = List<Text>()
  for number, kind in kinds {
    lines.push(match kind {
      :comment => "# note"
      :assumption => "assume a"
      :goal => "goal g{number}: x"
    })
  }

  found = sequents(lines.join(ending)) catch _ {
    expect ending != "\r\n"
    return
  }

  expect found == sequents(lines.join("\n"))
}

test "any line is read or refused" (indent: u8, rest: Text) {
  start = each("", "assume ", "goal ", "goal g:")
  _ = parse("assume a\n{" ".repeat(indent % 3)}{start}{rest}") catch e { expect e.line >= 2 }
}
