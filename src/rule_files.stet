// Reads a file of rules.
part proofs/rule_files

import ./reports { BadLine }
import ./rules { Range, Rules, Source, compile, longest_cycle, min_run_size }

type BadRule { problem: Text }
  claim @problem.size <= reports.max_problem_bytes

pub fn parse(text: [u8]) -> Rules {
  // A damaged file is never accepted.
  claim if succeeds { not text.has(0) }

  var source = Source {}
  for at, line in text.lines() {
    add_line(edit source, reports.without_marks(line)) catch bad {
      fail BadLine(at + 1, bad.problem)
    }
  }

  proof zeros_are_in_lines(text)
  compile(source)
}

const rule_words = "ignore, retain, same, cycles, depth, through, overflow or handler"

fn add_line(edit source: Source, line: [u8]) {
  claim if succeeds { not line.has(0) }

  reports.check_one_line(line) catch e { fail BadRule { problem: e.problem } }
  words = reports.words(line.cut('#').0.trim())
  first = words.first() else return
  arguments = words[1..]
  match first {
    "ignore" => source.ignored.append(parse_ranges(arguments))
    "retain" => source.retained.append(parse_ranges(arguments))
    "through" => source.through.append(parse_ranges(arguments))
    "handler" => source.handlers.append(parse_ranges(arguments))
    "same" => source.same.push(parse_ranges(arguments))
    "cycles" => {
      if source.cycle_limit is not none { fail BadRule { problem: "cycles is set twice" } }
      source.cycle_limit = parse_limit(arguments, 0, longest_cycle)
        else fail BadRule { problem: "cycles takes one length from 0 to {longest_cycle}" }
    }
    "depth" => {
      if source.depth is not none { fail BadRule { problem: "depth is set twice" } }
      source.depth = parse_limit(arguments, 1, u32.max_value())
        else fail BadRule { problem: "depth takes one number from 1 to {u32.max_value()}" }
    }
    "overflow" => {
      if source.overflow is not none { fail BadRule { problem: "overflow is set twice" } }
      source.overflow = parse_limit(arguments, min_run_size, u32.max_value()) else fail BadRule {
        problem: "overflow takes one number from {min_run_size} to {u32.max_value()}",
      }
    }
    else => fail BadRule { problem: "{reports.quoted(first)} isn't {rule_words}" }
  }
}

fn parse_limit(words: [[u8]], low: Int, high: Int) -> Int? {
  claim if result is some(limit) { low <= limit <= high }

  [word] = words else return none
  limit = try word.parse_digits(10)
  if low <= limit <= high { limit } else { none }
}

fn parse_ranges(words: [[u8]]) -> List<Range> {
  if words.is_empty() { fail BadRule { problem: "the rule names no function" } }
  words.map(word => parse_range(word))
}

fn parse_range(word: [u8]) -> Range {
  (first, last) = word.cut('-')
  (low, high) = (reports.parse_frame(first), reports.parse_frame(last else first)) catch _ {
    problem = reports.NotAFrame { word }.problem()
    fail BadRule { problem: "{problem}, or a range of them" }
  }

  if low > high {
    fail BadRule { problem: "the range {low}-{high} is backward" }
  }

  Range { low, high }
}
