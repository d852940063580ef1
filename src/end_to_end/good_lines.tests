// Draws good lines of each kind. The names and notes may be longer than what's scanned at once.
import random

pub fn any_stack_line(edit rng: random.Rng) -> Text {
  name = "n".repeat(rng.below(80))
  frames = List.filled_by(rng.below(30), _ => "{rng.below(3)}").join(" ")
  match rng.below(8) {
    0 => ""
    1 => "# {name}: 2"
    2 => frames
    3 => " {name}: {frames}"
    4 => "#{name}: {frames}\r"
    else => "{name}: {frames}"
  }
}

pub fn any_rule_line(edit rng: random.Rng) -> Text {
  note = "n".repeat(rng.below(80))
  match rng.below(4) {
    0 => ""
    1 => "# {note}"
    2 => "ignore {rng.below(3)}\r"
    else => "same 1 {rng.below(3)} # {note}"
  }
}
