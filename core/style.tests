// Returns the parameters of each sequence that restores the style, with a space after each.
fn restored(history: [Str]) -> Text {
  var style = Style.new(), out = List<u8>()
  for parameters in history { style.apply(parameters) }
  style.restore(edit out)
  out.utf8_lossy().replace("\u{1b}[", "").replace("m", " ")
}

test "the last use of each code is replayed in order" {
  expect restored(["1;31", "22", "01"]) == "31 22 01 "
  expect restored(["4:3", "38:2::1:2:3", "4:0"]) == "38:2::1:2:3 4:0 "
}

test "a reset forgets what came before it" {
  expect restored(["1;31", each("0", "", "00", "4;", "4;0")]) == ""
  expect restored(["1", each("0;32", ";32", "4;;32")]) == "32 "
}

test "a color's arguments aren't taken for codes" {
  expect restored(["1;38;5;0;48;2;0;;0;4"]) == "1 38;5;0 48;2;0;;0 4 "
  expect restored(["58;5;1", "58;2;1;2;3"]) == "58;5;1 58;2;1;2;3 "
}

test "a malformed color is sent again as it was, and displaces no other form" {
  malformed = each("38", "38;", "38;5", "38;2;1;2", "38;7;1")
  expect restored(["38;5;9", "38;7", "4;{malformed}"]) == "38;5;9 4 {malformed} "
}

test "a meaningless code leaves the style alone" {
  expect restored(["1", each("256", "99999999999999999999999")]) == "1 "
}

test "a job that never resets doesn't grow its style" {
  var style = Style.new()
  for n in 0..2000 { style.apply("{n % 2 + 1};38;5;{n % 256}") }
  expect style.settings.size == 3
}

test "only a use in the same form takes the place of another" {
  standard = each("38;5;255", "38:5:0", "38;2;0;9;255", "38:2:0:9:255", "38:2::0:9:255")
  fallback = if standard == "38;5;255" { "" } else { "38;5;9 " }
  expect restored(["38;5;9", standard]) == "{fallback}{standard} "
  expect restored([standard.replace("0", "7"), standard]) == "{standard} "

  odd = each("38;5;256", "38:2:0:9", "38:5:1:2", "38:3:0:9:255")
  expect restored(["38:7", standard, odd]) == "{standard} {odd} "

  blank = each("38;5;", "38;2;0;;0")
  expect restored(["38:5:", standard, blank, odd]) == "{standard} {blank} {odd} "
}
