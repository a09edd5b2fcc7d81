// A small terminal with rows and a cursor. It shares no code with the library.

pub table Attribute | set_by: List<Int>               | cleared_by: Int {
  bold              | [1]                             | 22
  dim               | [2]                             | 22
  italic            | [3, 20]                         | 23
  underline         | [4, 21]                         | 24
  blink             | [5, 6]                          | 25
  inverse           | [7]                             | 27
  hidden            | [8]                             | 28
  struck            | [9]                             | 29
  font              | codes(11, 19)                   | 10
  frame             | [51, 52]                        | 54
  overline          | [53]                            | 55
  script            | [73, 74]                        | 75
  foreground        | codes(30, 38) + codes(90, 97)   | 39
  background        | codes(40, 48) + codes(100, 107) | 49
  underline_color   | [58]                            | 59
}

fn codes(first: Int, last: Int) -> List<Int> { List.filled_by(last - first + 1, n => first + n) }

// Has the code and arguments that set each attribute, unless it's at its default.
pub data Pen { attributes: Map<Attribute, List<Int>> = Map() }

pub data Cell { char: Char, pen: Pen }

// It's narrow, so that lines often wrap.
const width = 8

pub type Terminal {
  // The last row is the bottom of the screen, so each new one scrolls into view.
  pub readonly rows: List<List<Cell>>,
  // The rows that a long line has wrapped onto. As in tmux, a backspace can go back up from one.
  continuations: Set<Int> = Set(),
  pub readonly row: Int = 0,
  // This is `width` once the row is full, and then the next character wraps.
  column: Int = 0,
  pub readonly pen: Pen,
  // Every character so far, with controls and those that have since been overwritten or erased.
  pub readonly printed: List<Cell> = [],
}

pub fn Terminal.new(pen: Pen = Pen {}) -> Terminal {
  Terminal { rows: [List.filled(width, Pen {}.blank())], pen }
}

// Returns a new terminal that has been sent `bytes`.
pub fn print(bytes: [u8]) -> Terminal {
  var screen = Terminal.new()
  screen.write(bytes)
  screen
}

// Panics at a broken character, and at any control that could reach an earlier line or the font.
pub fn Terminal.write(edit self, bytes: [u8]) {
  chars = (bytes.utf8() else panic("a character was split")).char_list()
  var at = 0
  while at < chars.size {
    match chars[at..] {
      ['\u{1b}', '(', 'B', ..] => at += 3
      ['\u{1b}', '[', 'J', ..] => {
        @erase_below()
        at += 3
      }
      ['\u{1b}', '[', ..] => {
        at += 2
        var parameters = ""
        while chars[at] is '0'..='9' | ';' | ':' {
          parameters.push_char(chars[at])
          at += 1
        }

        match chars[at] {
          'm' => @pen.apply(parameters)
          'K' => @erase(number(parameters))
          else => panic("an unsafe or split sequence got through")
        }

        at += 1
      }
      else => {
        @put(chars[at])
        at += 1
      }
    }
  }
}

pub fn Terminal.is_mid_line(self) -> Bool { @printed.last() is some(cell) and cell.char != '\n' }

fn number(digits: Str) -> Int {
  if digits.is_empty() { 0 } else { digits.to_int() else panic("a parameter is a number") }
}

fn Terminal.put(edit self, char: Char) {
  @printed.push(Cell { char, pen: @pen })
  match char {
    '\u{1b}' | '\u{e}' | '\u{80}'..='\u{9f}' => panic("an unsafe control got through")
    '\n' => @next_row()
    '\r' => @column = 0
    '\u{8}' if @column == 0 and @continuations.has(@row) => {
      @row -= 1
      @column = width - 1
    }
    '\u{8}' => @column = max(@column - 1, 0)
    '\t' => @column = max(@column, width - 1)
    else => {
      if @column == width {
        @next_row()
        @continuations.add(@row)
      }

      @rows[@row][@column] = Cell { char, pen: @pen }
      @column += 1
    }
  }
}

fn Terminal.next_row(edit self) {
  @row += 1
  @column = 0
  if @row == @rows.size { @rows.push(List.filled(width, @pen.blank())) }
}

fn Terminal.erase_below(edit self) {
  @erase(0)
  @rows.truncate(@row + 1)
  @continuations.retain(row => row < @row or (row == @row and @column > 0))
}

fn Terminal.erase(edit self, mode: Int) {
  (from, to) = match mode {
    0 => (@column, width)
    1 => (0, min(@column + 1, width))
    else => (0, width)
  }

  for column in from..to { @rows[@row][column] = @pen.blank() }
}

// Erasing and scrolling paint in the background color.
fn Pen.blank(self) -> Cell {
  Cell { char: ' ', pen: Pen { attributes: @attributes.filter((kind, _) => kind is :background) } }
}

fn Pen.apply(edit self, parameters: Str) {
  fields = parameters.split(';').map(field => field.split(':').map(number))
  var at = 0
  while at < fields.size {
    size = match fields[at..] {
      [[38 | 48 | 58], [5], _, ..] => 3
      [[38 | 48 | 58], [2], _, _, _, ..] => 5
      [[38 | 48 | 58], _, ..] => 2  // As in tmux, what follows a malformed color is read as codes.
      else => 1
    }

    @set(fields[at..at + size].flat_map(field => field))
    at += size
  }
}

// Takes one code and its arguments. Like a real terminal, it ignores what it doesn't understand.
fn Pen.set(edit self, setting: [Int]) {
  if setting is [38 | 48 | 58] or setting.any(n => n > 255) { return }
  match setting {
    [0] => @attributes.clear()
    [4, 0] => _ = @attributes.swap_remove(:underline)
    [_]
        | [4, 1..=5]
        | [38 | 48 | 58, 5, _]
        | [38 | 48 | 58, 2, _, _, _]
        | [38 | 48 | 58, 2, 0, _, _, _] => {
      for attribute in Attribute.all {
        if attribute.set_by.has(setting[0]) { @attributes[attribute] = setting }
        if attribute.cleared_by == setting[0] { @attributes.swap_remove(attribute) }
      }
    }
    else => {}
  }
}

// Every code that the terminal knows, and each way to give one its arguments.
pub const known_settings: List<Text> = Attribute.all
  .flat_map(attribute => attribute.set_by + [attribute.cleared_by])
  .flat_map(code => arguments_for(code).map(arguments => "{code}{arguments}"))

fn arguments_for(code: Int) -> List<Text> {
  match code {
    4 => ["", ":0", ":3", ":5"]
    38 | 48 | 58 => [";5;0", ";5;22", ";2;1;0;4", ":5:255", ":2:1:0:4", ":2::4:0:255"]
    else => [""]
  }
}

test "a style lasts until it's changed" {
  bold_red = Pen { attributes: Map.of_pairs([(:bold, [1]), (:foreground, [31])]) }
  expect print("\u{1b}[1;31ma\nb\u{1b}[mc").printed.map(cell => cell.pen)
    == [bold_red, bold_red, bold_red, Pen {}]
}

// Returns what can be read on each row, with a bar between rows.
pub fn visible(text: Str) -> Text {
  print(text).rows.map(row => copy row.map(cell => "{cell.char}").join("").trim_end()).join("|")
}

test visible {
  "one\ntwo"                   => "one|two"
  "12345678\n123456789"        => "12345678|12345678|9"
  "50%\r7"                     => "70%"
  "ab\u{8}c\td"                => "ac     d"
  "abcd\u{8}\u{8}\u{1b}[K"     => "ab"
  "abcd\u{8}\u{8}\u{1b}[1K"    => "   d"
  "one\ntwo\u{1b}[2K\u{1b}(B!" => "one|   !"
}

test "a backspace goes back over a wrap, but not over a line feed" {
  expect visible("123456789\u{8}\u{8}!") == "1234567!|9"
  expect visible("123456789\u{8}\u{8}\u{1b}[J") == "1234567"
  expect visible("12345678\n9\u{8}\u{8}!") == "12345678|!"
}

test "erasing and scrolling paint in the background color" {
  rows = print("\u{1b}[1;44m\u{1b}[K\n").rows
  blue = Cell { char: ' ', pen: Pen { attributes: Map.of_pairs([(:background, [44])]) } }
  expect rows == List.filled(2, List.filled(width, blue))
}

test "every known setting has an effect" {
  setting = each(known_settings)
  everything = "\u{1b}[1;2;3;4;5;7;8;9;11;51;53;73;31;41;58;5;1m"
  expect print("\u{1b}[{setting}m").pen != Pen {}
    or print("{everything}\u{1b}[{setting}m").pen != print(everything).pen
}
