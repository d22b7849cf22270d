// The format of a file of verdicts. After the header, each line is a checksum and an entry:
//
//     warmstack verdicts 1
//     7e0c...41 {"question":"q83v...Zw=","finding":{"refuted":"rain=0"}}
//
// No entry refers to another, so damage to one can't change what the others mean.
import crc
import json { Json }
import ./findings { Finding, Findings }
import ./questions { Question }

// No file of goals begins with any of this.
pub const header = "warmstack verdicts 1\n"

// Written over the start of an entry's line, this makes its checksum wrong.
pub const strike_mark = "#"

pub data Entry { question: Question, finding: Finding }

Entry is Json { is_saved = true }

// Whether a file that begins with `start` holds verdicts. It may be cut off inside its header.
pub fn is_recognizable(start: [u8]) -> Bool {
  header.bytes.starts_with(start.first_items(header.size))
}

pub fn Entry.line(self) -> Text {
  body = json.encode(self)
  "{checksum(body)} {body}\n"
}

fn checksum(body: [u8]) -> Text { crc.crc64(0, body).hex(16) }

fn parse_line(line: [u8]) -> Entry? {
  (sum, some(body)) = line.cut(' ') else return none
  if sum != checksum(body).bytes { return none }
  json.try_decode<Entry>(try body.utf8())
}

// How much of a file comes before a last line that's cut off.
pub fn whole_size(contents: [u8]) -> Size {
  if contents.find_last('\n') is some(end) { end + 1 } else { 0 }
}

// What the whole, undamaged entries say.
pub fn parse(contents: [u8]) -> Findings {
  var known = Findings.new()
  for line in contents[..whole_size(contents)].split('\n') {
    if parse_line(line) is some(entry) { _ = known.learn(entry.question, entry.finding) }
  }

  known
}

// A whole file, with one entry for each of the `wanted` questions that's known.
pub fn file_with_only(wanted: [Question], known: Findings) -> Text {
  var lines = ""
  for question in Set.of(wanted) {
    if known.by_question.get(question) is some(finding) {
      lines.add(Entry { question, finding }.line())
    }
  }

  if lines.is_empty() { lines } else { header + lines }
}
