// A small terminal that says how each character would look. It shares no code with the library.

pub data Pen {
  is_bold: Bool = false,
  is_dim: Bool = false,
  is_underlined: Bool = false,
  foreground: List<Int> = [],
  background: List<Int> = [],
}

pub data Cell { char: Char, pen: Pen }

// Returns the characters that `bytes` prints, with line breaks among them. It panics at a broken
// character, and at any sequence but a style or an erase.
pub fn print(bytes: [u8]) -> List<Cell> {
  chars = (bytes.utf8() else panic("a character was split")).char_list()
  var cells = List<Cell>(), pen = Pen {}, at = 0
  while at < chars.size {
    if chars[at] != '\u{1b}' {
      cells.push(Cell { char: chars[at], pen })
      at += 1
      continue
    }

    if chars[at + 1] != '[' { panic("an unsafe sequence got through") }
    at += 2
    var codes: List<Int> = [0]
    while chars[at] is '0'..='9' | ';' {
      last = codes.size - 1
      if chars[at] == ';' {
        codes.push(0)
      } else {
        codes[last] = codes[last] * 10 + Int(chars[at]) - 48
      }

      at += 1
    }

    match chars[at] {
      'm' => pen.set(codes)
      'K' => {}
      else => panic("an unsafe or split sequence got through")
    }

    at += 1
  }

  cells
}

fn Pen.set(edit self, codes: [Int]) {
  var at = 0
  while at < codes.size {
    size = if codes[at] is not 38 | 48 { 1 } else if codes[at + 1] == 5 { 3 } else { 5 }
    match codes[at] {
      0 => self = Pen {}
      1 => @is_bold = true
      2 => @is_dim = true
      22 => (@is_bold, @is_dim) = (false, false)
      4 => @is_underlined = true
      24 => @is_underlined = false
      30..=38 => @foreground = codes[at..at + size]
      39 => @foreground = []
      40..=48 => @background = codes[at..at + size]
      49 => @background = []
      else => panic("no job uses this code")
    }

    at += size
  }
}

test "a style lasts until it's changed" {
  bold_red = Pen { is_bold: true, foreground: [31] }
  expect print("\u{1b}[1;31ma\nb\u{1b}[mc").map(cell => cell.pen)
    == [bold_red, bold_red, bold_red, Pen {}]
}
