import random

// Digits and a colon after the line would show up in a stack that was read too far.
const following = "\n12: 34 ".repeat(12)

fn expect_agreement(line: Str) {
  var stack = Buffer {}
  stack.extend([9, 9])
  expected = reports.parse_stack(line) catch _ {
    expect read_stack(line + following, line.size, edit stack) fails reports.NotAFrame { .. }
    return
  }

  for text in [line + following, line + ""] {
    expect read_stack(text, line.size, edit stack) == (expected is not none)
    if expected is some(frames) { expect stack.frames() == frames }
  }
}

const odd_words: List<Text> = [
  "4294967295",
  "4294967296",
  "9999999999",
  "10000000000",
  "00000000000000000007",
  "18446744073709551617",
  "/",
  ":",
  "#",
  "\r",
  "-1",
  "é",
  "1x",
  "\u{0}",
]

const gaps: List<Text> = [" ", " ", " ", ",", "\t", ", "]
const beginnings: List<Text> = ["", "", "crash-1: ", "12:", ":", " ", "#", ","]
const endings: List<Text> = ["", "", "\r", " ", "\r\r"]

fn pick(edit rng: random.Rng, choices: [Text]) -> Text { choices[rng.below(choices.size)] }

test "generated lines are read as the plain parser reads them" (seed: u64) {
  var rng = random.new(seed)
  for _ in 0..20 {
    var words = List.filled_by(rng.below(40), _ => "{rng.below(1 << (1 + rng.below(32)))}")
    if rng.below(3) == 0 {
      words.insert(rng.below(words.size + 1), pick(edit rng, odd_words))
    }

    var line = pick(edit rng, beginnings)
    for at, word in words {
      line.add(if at == 0 { word } else { pick(edit rng, gaps) + word })
    }

    expect_agreement(line + pick(edit rng, endings))
  }
}

test "a number of each length, at each place in a block, is read without the plain parser" {
  var stack = Buffer {}
  for digits in 1..=10 {
    number = "4294967295"[..digits]
    for lead in 0..2 * block {
      line = " ".repeat(lead) + number
      expect scan_frames(line + following, 0, line.size, edit stack)
      expect stack.frames() == [reports.parse_frame(number)]
    }
  }
}

test "a number that fills a block, and a line with as many frames as will fit" {
  expect_agreement("0".repeat(each(63, 64, 65, 200)) + "5")
  expect_agreement("1 ".repeat(200) + "2")
}
