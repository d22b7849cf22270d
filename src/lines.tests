import ./protocol

fn lines_of(output: Str, max_bytes: Size) -> List<Text> {
  var splitter = Splitter.new(max_bytes)
  splitter.split(output)
}

expect lines_of("1 ok\r\n\n2 proved", 99) == ["1 ok", ""]
expect lines_of("abc\nabcd\nab\n", 3) == ["abc", "abc...", "ab"]
expect lines_of("abé\n", 3) == ["ab..."]
expect protocol.parse_reply(lines_of("7 provedness\n", each(0..14))[0]) is none

type Limit = Int where 0 <= it <= 6

test "lines don't depend on how the output was chunked" (chunks: List<List<Bool>>, limit: Limit) {
  texts = chunks.map(chunk => chunk.map(ends => if ends { "\n" } else { "ab" }).join(""))
  var splitter = Splitter.new(limit), lines = List<Text>()
  for text in texts { lines += splitter.split(text) }

  var expected = texts.join("").split('\n').map(line => {
    if line.size > limit { "{line[..limit]}..." } else { "{line}" }
  })

  _ = expected.pop()
  expect lines == expected
}
