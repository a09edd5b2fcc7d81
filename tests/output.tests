// Draws what a job writes in a random build.

import random
import ./terminal { known_settings }

// A character or a sequence as a job writes it, and as it should reach the terminal.
pub data Piece { written: Text, shown: Text }

fn unchanged(text: Str) -> Piece { Piece { written: text, shown: text } }

const unsafe_controls = [
  Piece { written: "\u{1b}[A", shown: "^[[A" },
  Piece { written: "\u{1b}(0", shown: "^[(0" },
  Piece { written: "\u{e}", shown: "^N" },
  Piece { written: "\u{80}", shown: "<U+0080>" },
  Piece { written: "\u{9f}", shown: "<U+009F>" },
]

// One of these may be a job's last piece.
pub const unfinished = [
  Piece { written: "\u{1b}", shown: "^[" },
  Piece { written: "\u{1b}(", shown: "^[(" },
  Piece { written: "\u{1b}[3", shown: "^[[3" },
]

const characters: List<Text> = ["a", "b", "m", "\n", "\n", "\r", "\t", "\u{8}", "é", "£", "🦀"]
const styles = "0m m 1m 2;4m 22m 24;39m 31m ;32m 44m 49m 38;5;0m 48;2;1;0;4;1m 38;5;22m K 1K 2K"

fn random_setting(edit rng: random.Rng) -> Text { known_settings[rng.below(known_settings.size)] }

fn random_piece(edit rng: random.Rng) -> Piece {
  match rng.below(20) {
    0 | 1 => unsafe_controls[rng.below(unsafe_controls.size)]
    2 => unchanged("\u{1b}(B")
    3 | 4 => unchanged("\u{1b}[{random_setting(edit rng)}m")
    5 => unchanged("\u{1b}[{random_setting(edit rng)};{random_setting(edit rng)}m")
    6..=9 => unchanged("\u{1b}[{rng.choice(styles.words().list()) else panic("there are styles")}")
    else => unchanged(characters[rng.below(characters.size)])
  }
}

pub fn random_output(edit rng: random.Rng) -> List<Piece> {
  var pieces = List.filled_by(rng.below(40), _ => random_piece(edit rng))

  // A progress bar backs over itself, and may be wider than the terminal.
  if rng.below(4) == 0 {
    for text in ["#", "\u{8}"] { pieces.grow_by(rng.below(20), unchanged(text)) }
    for _ in 0..rng.below(4) { pieces.push(random_piece(edit rng)) }
  }

  if rng.below(5) == 0 { pieces.push(unfinished[rng.below(unfinished.size)]) }
  pieces
}
