// Reads a file of rules.
part proofs/rule_files

import ./reports { BadLine }
import ./rules { Range, Rules, Source, compile, longest_cycle, min_run_size }

type BadRule { problem: Text }
  claim @problem.size <= reports.max_problem_bytes

pub fn parse(text: [u8]) -> Rules {
  // A damaged file is never accepted.
  claim if succeeds { not text.has(0) }

  var source = Source {}
  for at, line in text.lines() {
    add_line(edit source, reports.without_marks(line)) catch bad {
      fail BadLine(at + 1, bad.problem)
    }
  }

  proof zeros_are_in_lines(text)
  compile(source)
}

const rule_words = "ignore, retain, same, cycles, depth, through, overflow or handler"

fn add_line(edit source: Source, line: [u8]) {
  claim if succeeds { not line.has(0) }

  reports.check_one_line(line) catch e { fail BadRule { problem: e.problem } }
  words = reports.words(line.cut('#').0.trim())
  first = words.first() else return
  arguments = words[1..]
  match first {
    "ignore" => source.ignored.append(parse_ranges(arguments))
    "retain" => source.retained.append(parse_ranges(arguments))
    "through" => source.through.append(parse_ranges(arguments))
    "handler" => source.handlers.append(parse_ranges(arguments))
    "same" => source.same.push(parse_ranges(arguments))
    "cycles" => source.cycle_limit = Limit.cycles.parse(arguments, source.cycle_limit)
    "depth" => source.depth = Limit.depth.parse(arguments, source.depth)
    "overflow" => source.overflow = Limit.overflow.parse(arguments, source.overflow)
    else => fail BadRule { problem: "{reports.quoted(first)} isn't {rule_words}" }
  }
}

// The rules that take one number, and may be given once.
table Limit | noun: Str | low: Int     | high: Int {
  cycles    | "length"  | 0            | longest_cycle
  depth     | "number"  | 1            | u32.max_value()
  overflow  | "number"  | min_run_size | u32.max_value()
}

// `earlier` is the number that an earlier line gave, if any.
fn Limit.parse(self, words: [[u8]], earlier: Int?) -> Int {
  claim if succeeds { @low <= result <= @high }

  if earlier is not none { fail BadRule { problem: "{@name} is set twice" } }
  if words is [word] and word.parse_digits(10) is some(number) and @low <= number <= @high {
    return number
  }

  fail BadRule { problem: "{@name} takes one {@noun} from {@low} to {@high}" }
}

fn parse_ranges(words: [[u8]]) -> List<Range> {
  if words.is_empty() { fail BadRule { problem: "the rule names no function" } }
  words.map(word => parse_range(word))
}

fn parse_range(word: [u8]) -> Range {
  (first, last) = word.cut('-')
  (low, high) = (reports.parse_frame(first), reports.parse_frame(last else first)) catch _ {
    problem = reports.NotAFrame { word }.problem()
    fail BadRule { problem: "{problem}, or a range of them" }
  }

  if low > high {
    fail BadRule { problem: "the range {low}-{high} is backward" }
  }

  Range { low, high }
}
