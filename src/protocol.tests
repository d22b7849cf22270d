import ./outline
import ./tree { root }

test "each request is one numbered line" {
  goals = outline.parse("assume p & q\n  goal left: p")
  expect request_line(1, :load(root), goals) == "1 hello\n"
  expect request_line(2, :load(ContextId(1)), goals) == "2 assume p & q\n"
  expect request_line(3, :attempt(GoalId(0)), goals) == "3 try p\n"
  expect request_line(4, :retract, goals) == "4 retract\n"
}

expect parse_reply("7 proved") == Reply { number: 7, answer: :proved }
expect parse_reply("7 refuted p=0\tq=1 ") == Reply { number: 7, answer: :refuted, note: "p=0 q=1" }
expect parse_reply("7 unknown \u{1b}[2J")?.note == "\u{fffd}[2J"
expect parse_reply(each("proved", "7", "7 ", "7 provedx", "7 not proved", "x proved")) is none
expect is_comment(each("", " ", "# 7 proved")) and not is_comment("7 proved # fast")
