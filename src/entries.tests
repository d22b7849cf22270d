fn question(number: Int) -> Question { [u8(number); 32] }

fn file_of(kept: [Finding]) -> List<u8> {
  var text: Text = header
  for number, finding in kept {
    text.add(Entry { question: question(number), finding }.line())
  }

  text.into_bytes()
}

const sample: List<Finding> = [:proved(""), :refuted("p=0 \"é\""), :proved("by cases")]

type FewFindings = List<Finding> where it.size <= 8

expect is_recognizable("") and is_recognizable("warmst") and is_recognizable(file_of(sample))
expect not is_recognizable(each("goal g: x\n", "#", "\n", "warmstack verdicts 2\n"))

test "every finding reads back under its question" (kept: FewFindings) {
  known = parse(file_of(kept)).by_question
  expect known.values() == kept and known.keys() == List.filled_by(kept.size, question)
}

test "a note can't pass for an entry" {
  forged = Entry { question: question(7), finding: :proved("") }.line()
  expect parse(file_of([:refuted("\n{forged}")])).by_question.keys() == [question(0)]
}

test "a file that's cut off anywhere keeps just its whole entries" {
  contents = file_of(sample)
  left = contents[..each(0..=contents.size)]
  whole = [1, 2, 3].count(count => file_of(sample[..count]).size <= left.size)
  expect is_recognizable(left) and parse(left).by_question.values() == sample[..whole]
}

test "a flipped bit costs its own entry, and the next too if it joins their lines" {
  var contents = file_of(sample)
  at = each(header.size..contents.size)
  hit = contents[header.size..at].count(byte => byte == '\n')
  next = if contents[at] == '\n' { min(hit + 2, sample.size) } else { hit + 1 }
  for bit in 0..8 {
    contents[at] ^= 1 << bit
    expect parse(contents).by_question.values() == sample[..hit] + sample[next..]
    contents[at] ^= 1 << bit
  }
}

type FewNumbers = List<Number> where it.size <= 12
type Number = Int where 0 <= it < 10

test "a pruned file has each wanted entry once, and no other" (
  kept: FewFindings,
  wanted: FewNumbers,
) {
  pruned = file_with_only(wanted.map(number => question(number)), parse(file_of(kept)))
  left = parse(pruned).by_question
  for number in 0..10 {
    expect left.get(question(number)) == if wanted.has(number) { kept.get(number) } else { none }
  }

  expect pruned.lines().size == if left.is_empty() { 0 } else { 1 + left.size }
}
