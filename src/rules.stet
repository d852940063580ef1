// Reads a file of rules, and says how they treat each function.
import graph
import ./reports { BadLine, Frame }

pub const longest_cycle = 8

pub type CycleLimit = Int where 0 <= it <= longest_cycle

// Where rules disagree about a function, the later case here wins.
pub type Fate = ordinary | ignored | retained

// `name` is the lowest number among the function and its equivalents.
pub data Treatment { name: Frame, fate: Fate }

// Both ends are included.
data Range { low: Int, high: Int }

// The rules as they were written.
type Source {
  ignored: List<Range> = [],
  retained: List<Range> = [],
  same: List<List<Range>> = [],
  cycle_limit: CycleLimit? = none,
}

// A run of function numbers that are all treated alike.
pub data Span { alias: Frame?, fate: Fate }

// Span i has the functions from `starts[i]` up to the next start. The first starts at 0.
pub type Rules {
  pub readonly starts: List<Frame>,
  pub readonly spans: List<Span>,
  pub readonly cycle_limit: CycleLimit,
}

type BadRule { problem: Text }

pub fn Rules.treat(self, frame: Frame) -> Treatment {
  span = @span_of(frame)
  Treatment { name: span.alias else frame, fate: span.fate }
}

fn Rules.span_of(self, frame: Frame) -> Span {
  @spans[@starts.partition_point(start => start <= frame) - 1]
}

// What two sets of rules have in common. Every function that they treat differently is renamed to
// `marker`, and neither ignoring nor folding makes that vanish. So a signature under these rules
// that doesn't have it is the signature under both.
pub data Common { rules: Rules, marker: Frame? }

// Returns none if they differ in how they fold cycles, which can change any signature.
pub fn common(a: Rules, b: Rules) -> Common? {
  if a.cycle_limit != b.cycle_limit { return none }

  var starts = a.starts + b.starts, marker: Frame? = none
  starts.sort()
  starts.dedup()
  spans = starts.map(start => {
    (in_a, in_b) = (a.span_of(start), b.span_of(start))
    if in_a == in_b or (in_a.fate is :ignored and in_b.fate is :ignored) { return in_a }
    marker = marker else start
    Span { alias: marker, fate: :ordinary }
  })

  Common { rules: Rules { starts, spans, cycle_limit: a.cycle_limit }, marker }
}

// Returns the first number after the span, which for the last one is 2^32.
pub fn Rules.end_of_span(self, at: Size) -> Int {
  if @starts.get(at + 1) is some(next) { Int(next) } else { 1 << 32 }
}

// With no rules, recursion is still folded.
pub fn defaults() -> Rules { compile(Source {}) }

pub fn parse(text: [u8]) -> Rules {
  var source = Source {}
  content = text.strip_prefix(reports.byte_order_mark) else text
  for at, line in content.lines() {
    source.add_line(line) catch bad { fail BadLine { line: at + 1, problem: bad.problem } }
  }

  compile(source)
}

fn Source.add_line(edit self, line: [u8]) {
  words = reports.words(line.cut('#').0.trim())
  first = words.first() else return
  arguments = words[1..]
  match reports.printable(first) {
    "ignore" => @ignored.append(parse_ranges(arguments))
    "retain" => @retained.append(parse_ranges(arguments))
    "same" => @same.push(parse_ranges(arguments))
    "cycles" => {
      if @cycle_limit is not none { fail BadRule { problem: "cycles is set twice" } }
      @cycle_limit = parse_cycle_limit(arguments)
        else fail BadRule { problem: "cycles takes one length from 0 to {longest_cycle}" }
    }
    other => fail BadRule { problem: "'{other}' isn't ignore, retain, same or cycles" }
  }
}

fn parse_cycle_limit(words: [[u8]]) -> CycleLimit? {
  [word] = words else return none
  CycleLimit.of(try word.parse_digits(10))
}

fn parse_ranges(words: [[u8]]) -> List<Range> {
  if words.is_empty() { fail BadRule { problem: "the rule names no function" } }
  words.map(word => parse_range(word))
}

fn parse_range(word: [u8]) -> Range {
  (low, high) = word.cut('-')
  range = Range {
    low: reports.parse_frame(low),
    high: reports.parse_frame(high else low),
  } catch _ {
    problem = reports.NotAFrame { word: reports.printable(word) }.problem()
    fail BadRule { problem: "{problem}, or a range of them" }
  }

  if range.low > range.high {
    fail BadRule { problem: "the range {range.low}-{range.high} is backward" }
  }

  range
}

// The work depends on how many ranges there are, and not on how wide they are or how they overlap.
fn compile(source: Source) -> Rules {
  same = source.same.flatten()
  starts = span_starts(source.ignored + source.retained + same)
  is_ignored = covered(starts, source.ignored)
  is_retained = covered(starts, source.retained)
  has_alias = covered(starts, same)
  classes = equivalence_classes(starts, source.same)

  var lowest = Map<Size, Frame>(), fates = List.filled(starts.size, Fate.ordinary)
  for at, class in classes {
    _ = lowest.get_or_insert(class, starts[at])
    if is_retained[at] { fates[class] = :retained }
    if is_ignored[at] and fates[class] is :ordinary { fates[class] = :ignored }
  }

  spans = List.filled_by(starts.size, at => Span {
    alias: if has_alias[at] { lowest.get(classes[at]) } else { none },
    fate: fates[classes[at]],
  })

  Rules { starts, spans, cycle_limit: source.cycle_limit else longest_cycle }
}

// Cuts the function numbers wherever a range begins or ends.
fn span_starts(ranges: [Range]) -> List<Frame> {
  var starts: List<Frame> = [0]
  for range in ranges {
    starts.push(u32(range.low))
    if u32.of(range.high + 1) is some(after) { starts.push(after) }
  }

  starts.sort()
  starts.dedup()
  starts
}

fn count_below(starts: [Frame], limit: Int) -> Int {
  starts.partition_point(start => start < limit)
}

// Says of each start whether any of the ranges holds it.
fn covered(starts: [Frame], ranges: [Range]) -> List<Bool> {
  var changes = List.filled(starts.size + 1, 0), depth = 0
  for range in ranges {
    changes[count_below(starts, range.low)] += 1
    changes[count_below(starts, range.high + 1)] -= 1
  }

  List.filled_by(starts.size, at => {
    depth += changes[at]
    depth > 0
  })
}

// Labels the spans, so that those that a chain of `same` rules connects have the same label.
fn equivalence_classes(starts: [Frame], same: [List<Range>]) -> List<Size> {
  var classes = graph.UnionFind.new()
  for rule in same {
    for range in rule {
      _ = classes.union(count_below(starts, rule[0].low), count_below(starts, range.low))
    }
  }

  // A span that starts inside a range, and not at its beginning, continues the span before it.
  insides = same.flatten().map(range => Range { ..range, low: range.low + 1 })
  for at, continues in covered(starts, insides) {
    if continues { _ = classes.union(at - 1, at) }
  }

  classes.labels(starts.size)
}
