// Splits a checker's output into lines, in a bounded amount of memory. A long line is cut and not
// refused, since it may be a comment, or a verdict with a large counterexample.

// `start` is what has been kept of the line that hasn't ended yet.
pub type Splitter { max_bytes: Size, start: List<u8> = [], is_cut: Bool = false }
  claim @start.size <= @max_bytes
  claim every method { @max_bytes == old @max_bytes }

// This also keeps a cut from making a valid reply, as it might of "7 provedness".
pub const cut_mark = "..."

pub fn Splitter.new(max_bytes: Size) -> Splitter { Splitter { max_bytes } }

// Returns the lines that end in `chunk`, without their LF or CR LF.
pub fn Splitter.split(edit self, chunk: [u8]) -> List<Text> {
  var lines = List<Text>(), unread = chunk
  loop {
    (piece, rest) = unread.cut('\n')
    @keep(piece)
    unread = rest else return lines
    lines.push(@end_line())
  }
}

fn Splitter.keep(edit self, piece: [u8]) {
  room = @max_bytes - @start.size
  @start.extend(piece.first_items(room))
  if piece.size > room { @is_cut = true }
}

fn Splitter.end_line(edit self) -> Text {
  line = if @is_cut {
    @start.trim_partial_char().utf8_lossy() + cut_mark
  } else {
    (@start.strip_suffix("\r") else @start).utf8_lossy()
  }

  @start.clear()
  @is_cut = false
  line
}
