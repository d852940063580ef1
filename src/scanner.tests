import random

// Digits and a colon around the line would show up in a stack that was read too far.
const preceding = "12: 34 56 78 90 12\n"
const following = "12: 34 ".repeat(12)[..padding]

fn expect_agreement(line: Str) {
  var strip = Strip {}
  strip.add([9, 9], Cursor {})
  for before in ["", preceding] {
    text = "{before}{line}\n{following}"
    var cursor = Cursor { at: before.size, line: 5 }
    expected = reports.parse_stack(line) catch _ {
      expect read_strip(text, edit cursor, edit strip) fails BadLine { line: 5, .. }
      continue
    }

    read_strip(text, edit cursor, edit strip)
    expect cursor == Cursor { at: text.size - padding, line: 6 }
    expect strip.reports.size == Int(expected is not none)
    if expected is some(frames) { expect strip.stack(0) == frames }
  }
}

const odd_words: List<Text> = [
  "4294967295",
  "4294967296",
  "9999999999",
  "10000000000",
  "1000000000000005",
  "429496000000000",
  "000000000000007",
  "00000000000000000007",
  "18446744073709551617",
  "/",
  ":",
  "#",
  "\r",
  "-1",
  "é",
  "1x",
  "\u{0}",
]

const gaps: List<Text> = [" ", " ", " ", ",", "\t", ", "]

const beginnings: List<Text> = [
  "",
  "",
  "crash-1: ",
  "12:",
  ":",
  " ",
  "#",
  "# ",
  "#12: ",
  "##\t12: ",
  "#".repeat(70) + ":",
  ",",
  "a long name ".repeat(7) + "1:",
  "1\ra:",
  "a long name ".repeat(7) + "\r1:",
  "1\u{0}a:",
  "1 # a:",
  "\u{feff}",
  "\u{feff}# ",
  " \u{feff}",
  "\u{feff}".repeat(30) + "a:",
  "1 {"#".repeat(70)}\t:",
  "a long name ".repeat(7) + "\u{0}1:",
]

const endings: List<Text> = ["", "", "\r", " ", "\r\r"]

fn pick(edit rng: random.Rng, choices: [Text]) -> Text { choices[rng.below(choices.size)] }

test "generated lines are read as the plain parser reads them" (seed: u64) {
  var rng = random.new(seed)
  for _ in 0..20 {
    var words = List.filled_by(rng.below(40), _ => "{rng.below(1 << (1 + rng.below(32)))}")
    if rng.below(3) == 0 {
      words.insert(rng.below(words.size + 1), pick(edit rng, odd_words))
    }

    var line = pick(edit rng, beginnings)
    for at, word in words {
      line.add(if at == 0 { word } else { pick(edit rng, gaps) + word })
    }

    expect_agreement(line + pick(edit rng, endings))
  }
}

test "a number of each length, at each place in a block, is read without the plain parser" {
  var strip = Strip {}
  strip.frames.make_room(2 * block)
  longest = each("4294967295", "1234567890")
  for digits in 1..=10 {
    number = longest[..digits]
    for lead in 0..2 * block {
      strip.clear()
      var cursor = Cursor { at: preceding.size }
      text = "{preceding}a:{" ".repeat(lead)}{number}\n{following}"
      expect scan_lines(text, edit cursor, edit strip, proof_only(preceding.size))
      expect strip.stack(0) == [reports.parse_frame(number)]
    }
  }
}

test "a report whose name has a # is read without the plain parser" {
  var strip = Strip {}, cursor = Cursor { at: preceding.size }
  strip.frames.make_room(block)
  text = "{preceding}{each("#1234", "##9", "#", "bug #12", "C# app")}: 17 42\n{following}"
  expect scan_lines(text, edit cursor, edit strip, proof_only(preceding.size))
  expect strip.stack(0) == [17, 42]
}

test "a report that comes after byte-order marks is read without the plain parser" {
  var strip = Strip {}, cursor = Cursor { at: preceding.size }
  strip.frames.make_room(block)
  text = "{preceding}{"\u{feff}".repeat(each(1, 2))}{each("", "a: ")}17 42\n{following}"
  expect scan_lines(text, edit cursor, edit strip, proof_only(preceding.size))
  expect strip.stack(0) == [17, 42]
}

test "a number that's too large is refused at each place in a block" {
  number = each("4294967296", "42949672950", "10000000000005", "1{"0".repeat(31)}5")
  for lead in 0..block + 4 { expect_agreement("a:{" ".repeat(lead)}{number} 123") }
}

test "strips hold every report once, and say where its line is" {
  lines =
    List.filled_by(400, at => if at % 7 == 3 { "# {at}" } else { "{at} ".repeat(1 + at % 50) })
  text = lines.join("\n") + "\n" + following
  var cursor = Cursor {}, strip = Strip {}, seen = List<Text>()
  while cursor.at < text.size - padding {
    read_strip(text, edit cursor, edit strip)
    for index, report in strip.reports {
      line = text[report.cursor.at..].cut('\n').0
      expect line == lines[report.cursor.line - 1]
      expect reports.parse_stack(line) is some(frames) and strip.stack(index) == frames
      seen.push(line)
    }
  }

  expect seen == lines.filter(line => not line.starts_with("#"))
}

test "a number that fills a block is read, and so is a line with as many frames as will fit" {
  expect_agreement("0".repeat(each(63, 64, 65, 200)) + "5")
  expect_agreement("1 ".repeat(200) + "2")
}
