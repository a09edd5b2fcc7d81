// A small terminal with rows and a cursor. It shares no code with the library.

pub data Pen {
  is_bold: Bool = false,
  is_dim: Bool = false,
  is_underlined: Bool = false,
  foreground: List<Int> = [],
  background: List<Int> = [],
}

pub data Cell { char: Char, pen: Pen }

// It's narrow, so that lines often wrap.
const width = 8

pub type Terminal {
  // The cursor is always on the last row, so each new one scrolls into view.
  pub readonly rows: List<List<Cell>>,
  // This is `width` once the row is full, and then the next character wraps.
  column: Int = 0,
  pub readonly pen: Pen,
  // Every character so far, with controls and those that have since been overwritten or erased.
  pub readonly printed: List<Cell> = [],
}

pub fn Terminal.new(pen: Pen = Pen {}) -> Terminal {
  Terminal { rows: [List.filled(width, Pen {}.blank())], pen }
}

// Returns a new terminal that has been sent `bytes`.
pub fn print(bytes: [u8]) -> Terminal {
  var screen = Terminal.new()
  screen.write(bytes)
  screen
}

// Panics at a broken character, and at any control that could reach another row or its font.
pub fn Terminal.write(edit self, bytes: [u8]) {
  chars = (bytes.utf8() else panic("a character was split")).char_list()
  var at = 0
  while at < chars.size {
    match chars[at..] {
      ['\u{1b}', '(', 'B', ..] => at += 3
      ['\u{1b}', '[', ..] => {
        at += 2
        var parameters = ""
        while chars[at] is '0'..='9' | ';' {
          parameters.push_char(chars[at])
          at += 1
        }

        match chars[at] {
          'm' => @pen.set(parameters.split(';').map(number))
          'K' => @erase(number(parameters))
          else => panic("an unsafe or split sequence got through")
        }

        at += 1
      }
      else => {
        @put(chars[at])
        at += 1
      }
    }
  }
}

fn number(digits: Str) -> Int {
  if digits.is_empty() { 0 } else { digits.to_int() else panic("a parameter is a number") }
}

fn Terminal.put(edit self, char: Char) {
  @printed.push(Cell { char, pen: @pen })
  match char {
    '\u{1b}' | '\u{e}' | '\u{80}'..='\u{9f}' => panic("an unsafe control got through")
    '\n' => @scroll()
    '\r' => @column = 0
    '\u{8}' => @column = max(@column - 1, 0)
    '\t' => @column = max(@column, width - 1)
    else => {
      if @column == width { @scroll() }
      @rows[@rows.size - 1][@column] = Cell { char, pen: @pen }
      @column += 1
    }
  }
}

fn Terminal.scroll(edit self) {
  @rows.push(List.filled(width, @pen.blank()))
  @column = 0
}

fn Terminal.erase(edit self, mode: Int) {
  (from, to) = match mode {
    0 => (@column, width)
    1 => (0, min(@column + 1, width))
    else => (0, width)
  }

  for column in from..to { @rows[@rows.size - 1][column] = @pen.blank() }
}

// Erasing and scrolling paint in the background color.
fn Pen.blank(self) -> Cell { Cell { char: ' ', pen: Pen { background: @background } } }

fn Pen.set(edit self, codes: [Int]) {
  var at = 0
  while at < codes.size {
    size = if codes[at] is not 38 | 48 { 1 } else if codes[at + 1] == 5 { 3 } else { 5 }
    match codes[at] {
      0 => self = Pen {}
      1 => @is_bold = true
      2 => @is_dim = true
      22 => (@is_bold, @is_dim) = (false, false)
      4 => @is_underlined = true
      24 => @is_underlined = false
      30..=38 => @foreground = codes[at..at + size]
      39 => @foreground = []
      40..=48 => @background = codes[at..at + size]
      49 => @background = []
      else => panic("no job uses this code")
    }

    at += size
  }
}

test "a style lasts until it's changed" {
  bold_red = Pen { is_bold: true, foreground: [31] }
  expect print("\u{1b}[1;31ma\nb\u{1b}[mc").printed.map(cell => cell.pen)
    == [bold_red, bold_red, bold_red, Pen {}]
}

// Returns what can be read on each row, with a bar between rows.
fn visible(text: Str) -> Text {
  print(text).rows.map(row => copy row.map(cell => "{cell.char}").join("").trim_end()).join("|")
}

test visible {
  "one\ntwo"                   => "one|two"
  "12345678\n123456789"        => "12345678|12345678|9"
  "50%\r7"                     => "70%"
  "ab\u{8}c\td"                => "ac     d"
  "abcd\u{8}\u{8}\u{1b}[K"     => "ab"
  "abcd\u{8}\u{8}\u{1b}[1K"    => "   d"
  "one\ntwo\u{1b}[2K\u{1b}(B!" => "one|   !"
}

test "erasing and scrolling paint in the background color" {
  rows = print("\u{1b}[1;44m\u{1b}[K\n").rows
  expect rows
    == List.filled(2, List.filled(width, Cell { char: ' ', pen: Pen { background: [44] } }))
}
