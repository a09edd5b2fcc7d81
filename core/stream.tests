// Returns all that a job's chunks come out as.
fn written(chunks: [[u8]]) -> List<u8> {
  var stream = Stream.new(), out = List<u8>()
  for chunk in chunks { stream.write(chunk, edit out) }
  stream.flush(edit out)
  out
}

fn shown(text: Str) -> Text { written([text.bytes]).utf8_lossy() }

test "text, colors and erasing within the line pass unchanged" {
  text = each(
    "plain\ttext\r\n",
    "£ é → 🦀",
    "\u{1b}[1;38:5:9mred\u{1b}[m\u{1b}[K",
    "\r\u{1b}[2K\u{1b}(B",
  )

  expect shown(text) == text
}

test "bytes that aren't UTF-8 pass unchanged" {
  bytes: List<u8> = [0xff, 0xc2, 'a', 0x9b, 0xe2, 0x86]
  expect written([bytes[..]]) == bytes
}

test "controls that could reach another job are spelled out" {
  expect shown("\u{1b}[1Aup") == "^[[1Aup"
  expect shown("\u{1b}[2J\u{1b}c\u{1b}8") == "^[[2J^[c^[8"
  expect shown("\u{1b}[?5h\u{1b}[>4;2m") == "^[[?5h^[[>4;2m"
  expect shown("\u{1b}(0\u{e}") == "^[(0^N"
  expect shown("\u{9b}31m") == "<U+009B>31m"
  expect shown("\u{1b}]0;never closed\ntext") == "^[]0;never closed\ntext"
}

test "no other character is spelled out" {
  for code in 0..=0xff {
    text = "a{Char(u8(code))}a"
    expect (shown(text) == text) == (code is not 0x0e | 0x1b | 0x80..=0x9f)
  }
}

test "only three kinds of sequence pass" {
  start = each("", "(", ")", "[", "[2", "[?2", "[2 ")
  for code in 0..0x80 {
    sequence = "{start}{Char(u8(code))}"
    expect shown("\u{1b}{sequence}").starts_with("\u{1b}")
      == (sequence is "(B" | "[m" | "[2m" | "[K" | "[2K")
  }
}

test "a sequence that the job never finishes is spelled out" {
  expect shown("a\u{1b}") == "a^[" and shown("a\u{1b}[3") == "a^[[3"
}

test "the longest sequence passes, and a longer one is spelled out" {
  zeros = "0".repeat(253)
  expect shown("\u{1b}[{zeros}m") == "\u{1b}[{zeros}m"
  expect shown("\u{1b}[0{zeros}m") == "^[[0{zeros}m"
}

test "a character or a sequence is held until it's whole" {
  whole = each("🦀", "£", "\u{1b}[31m", "\u{1b}(B").bytes
  var stream = Stream.new(), out = List<u8>()
  for byte in whole {
    expect out.is_empty()
    stream.write([byte], edit out)
  }

  expect out == whole
}

const tricky_bytes: List<u8> = [
  0x1b, 0x1b, '[', '[', '(', 'B', '3', ';', 'm', 'K', 'A', '\n', 0x0e, 0xc2, 0x9b, 0xa3, 0xe2, 0xf0,
]

test "where the chunks are cut makes no difference" (picks: List<List<u8>>) {
  chunks = picks.map(chunk => chunk.map(pick => tricky_bytes[pick % tricky_bytes.size]))
  whole = chunks.flat_map(chunk => chunk)
  expect written(chunks.map(chunk => chunk[..])) == written([whole[..]])
}

// One of each kind of token, and whether it leaves the line unfinished, or else as it was.
const line_effects: List<(Text, Bool?)> = [
  ("a", true),
  ("\r", true),
  ("\n", false),
  ("\u{e}", true),
  ("\u{9b}", true),
  ("\u{1b}[A", true),
  ("\u{1b}[31m", none),
  ("\u{1b}[2K", none),
  ("\u{1b}(B", none),
]

test "a job that leaves gets a line break only if its line is unfinished" {
  var stream = Stream.new(), out = List<u8>(), is_unfinished = false
  for (text, effect) in [each(line_effects), each(line_effects), each(line_effects)] {
    stream.write(text, edit out)
    is_unfinished = effect else is_unfinished
  }

  // Leaving again, with nothing written since, adds no second break.
  out.clear()
  stream.suspend(edit out)
  stream.suspend(edit out)
  expect out.count(byte => byte == '\n') == if is_unfinished { 1 } else { 0 }
}
