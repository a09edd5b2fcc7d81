// Takes the floor from a job that has set a style, and then gives it back.

import sequencer { Buffering, Sequencer }
import ./terminal { Pen, known_settings, print }

// The terminal ignores each sequence that's `unknown` to it.
fn check_switch(styles: Str, unknown: [Text] = []) {
  var jobs = Sequencer.new(Buffering { capacity: styles.size + 1, read_size: 1 })
  (styled, plain) = (jobs.add_job("a"), jobs.add_job("b"))
  var screen = print(without(unknown, jobs.push(styled, "w{styles}").text))
  _ = jobs.push(plain, "x")
  screen.write(jobs.pass_floor().text)
  expect screen.printed.all(cell => cell.pen == Pen {})

  _ = jobs.push(styled, "y")
  screen.write(without(unknown, jobs.pass_floor().text))
  expect screen.printed.last() == print(without(unknown, "{styles}y")).printed.last()
}

fn without(sequences: [Text], stream: [u8]) -> List<u8> {
  var rest = copy stream
  for sequence in sequences { rest = rest.replace(sequence, "") }
  rest
}

test "any two settings are kept from the next job, and restored" {
  first = each(known_settings)
  for second in known_settings { check_switch("\u{1b}[{first};{second}m") }
}

test "a long history of settings is kept from the next job, and restored" (picks: List<u8>) {
  history = picks.map(pick => known_settings[pick % known_settings.size])
  check_switch(history.map(setting => "\u{1b}[{setting}m").join(""))
}

test "a setting is restored however many others follow it" {
  var styles = "\u{1b}[3m"
  for code in 60..=255 { styles.add("\u{1b}[{code}m") }
  check_switch(styles)
}

// tmux, for one, ignores each second setting.
test "a setting that the terminal ignores doesn't cost the job an earlier one" {
  (first, ignored) = each(
    ("38;2;1;2;3", "38;2;256;256;256"),
    ("38;5;9", "38:5"),
    ("48;5;9", "48:7:1"),
    ("4:3", "4:9"),
    ("1", "1:2"),
    ("31", "0:1"),
  )

  check_switch("\u{1b}[{first}m\u{1b}[{ignored}m")
}

// tmux obeys each first setting. Many themes for ls write their colors as 38;05;n.
test "a setting with a leading zero or a color space outlives one that the terminal ignores" {
  (first, ignored) = each(
    ("38;05;196", "38;2;256;256;256"),
    ("48;02;1;2;3", "48:5"),
    ("38:2:0:1:2:3", "38;2;256;256;256"),
    ("4:03", "4:9"),
  )

  check_switch("\u{1b}[{first}m\u{1b}[{ignored}m")
}

const color_arguments =
  ";5;9 ;05;196 ;2;1;0;4 ;02;1;2;3 :5:255 :2:1:0:4 :2::4:0:255 :2:0:1:3:4 ;5;256 :5"

// A terminal may know none of the settings that contain one of these marks.
const blind_spots: List<List<Text>> = [[], [":"], [";2;", ";02;", ":2:"], [":2::"], [":2:0:"]]

test "a job gets its style back however it's spelled, and whichever forms the terminal knows" (
  picks: List<u8>,
) {
  rivals = each(
    "4 24 4:0 4:3 4:03 04 4:9".words().map(setting => "{setting}"),
    color_arguments.words().map(arguments => "38{arguments}"),
    color_arguments.words().map(arguments => "048{arguments}"),
  )

  history = picks.map(pick => "\u{1b}[{rivals[pick % rivals.size]}m")
  for marks in blind_spots {
    unknown = history.filter(sequence => marks.any(mark => sequence.contains(mark)))
    check_switch(history.join(""), unknown)
  }
}

test "the codes that follow a malformed color are restored" {
  check_switch("\u{1b}[31m\u{1b}[{each("38;7;1", "38;7;0", "38;2;1;4")}m")
}

test "a color with a blank level outlives one that's out of range" {
  check_switch("\u{1b}[38;2;1;;3m\u{1b}[38;5;256m")
}

test "a style is restored whatever follows a color's code" (picks: List<u8>) {
  (code, kind) = (each(38, 48, 58), each("", ";0", ";2", ";5", ";7", ";256"))
  fields = ["", "0", "1", "2", "4", "5", "22", "31", "44", "256"]
  rest = picks.first_items(8).map(pick => ";{fields[pick % fields.size]}").join("")
  for earlier in ["3;{code};5;9", "{code};2;1;;3"] {
    check_switch("\u{1b}[{earlier}m\u{1b}[{code}{kind}{rest}m\u{1b}[9m")
  }
}
