// The format of the input: one report on each line, as in `crash-17: 40 41 7`.
import printf

// A call of a function, known by that function's number.
pub type Frame = u32

// Reports with the same signature make up a group. Every number can be a frame, so none is left to
// stand for an overflow.
pub data Signature { frames: List<Frame>, is_overflow: Bool = false }

// The same, for claims, whose lists may have any size.
pub spec data SpecSignature { frames: List<Frame>, is_overflow: Bool = false }

pub spec fn Signature.as_spec(self) -> SpecSignature {
  SpecSignature { frames: @frames, is_overflow: @is_overflow }
}

// A message has to leave the file's name and the line's number in sight, however long the line is.
pub const max_problem_bytes = 256

// `line` counts from 1.
pub type BadLine { pub line: Int, pub readonly problem: Text }
  claim @problem.size <= max_problem_bytes

pub fn BadLine.new(line: Int, take problem: Text) -> BadLine {
  proved require problem.size <= max_problem_bytes

  BadLine { line, problem }
}

pub data NotAFrame { word: List<u8> }

// What can be wrong with a line, other than one of its words.
pub table Flaw | problem: Str {
  zero_byte    | "the line has a zero byte, so the file may be damaged"
  lone_cr      | "lines have to end in LF or CR LF, and not in a lone CR"
  note_in_name | "a name can't have # between blanks, and a report can't have a note after it"
}

// Some editors begin a file with this, so where files are joined, any line may begin with some.
const byte_order_mark = "\u{feff}"

pub spec fn past_marks(line: [u8]) -> [u8] {
  decreases line.size
  claim result.size <= line.size and result == line[line.size - result.size..]
  claim every at in 0..line.size - result.size { line[at] >= 0x80 }

  if line.starts_with(byte_order_mark) { past_marks(line[byte_order_mark.size..]) } else { line }
}

// Drops the byte-order marks at the very start.
pub inline fn without_marks(line: [u8]) -> [u8] {
  claim result == past_marks(line)

  var rest = line
  while rest.starts_with(byte_order_mark) { rest = rest[byte_order_mark.size..] }

  rest
}

const separators = ascii_set(" \t,")
const blanks = ascii_set(" \t\r")

// Makes other people's bytes safe to show on a terminal.
pub fn printable(bytes: [u8]) -> Text {
  printf.replace_control_chars(bytes.replace("\t", " ").utf8_lossy())
}

const max_quoted_chars = 40

// Shows a bad word in a message, or just its start if it's long.
pub fn quoted(word: [u8]) -> Text {
  // No character is printed for more than four bytes, so this is enough to tell if there are more.
  text = printable(word.first_items(4 * (max_quoted_chars + 1)))
  start = text.first_chars(max_quoted_chars)
  if start.size < text.size { "'{start}...'" } else { "'{start}'" }
}

pub fn NotAFrame.problem(self) -> Text {
  "{quoted(@word)} isn't a function number from 0 to {u32.max_value()}"
}

// Zero bytes may have replaced other lines, and what follows a CR may be meant as another. A
// comment or a name would swallow those.
pub fn check_one_line(line: [u8]) {
  if line.has(0) { fail Flaw.zero_byte }
  if line.trim().has('\r') { fail Flaw.lone_cr }
}

pub fn parse_frame(word: [u8]) -> Frame {
  number = word.parse_digits(10) else fail NotAFrame { word }
  u32.of(number) else fail NotAFrame { word }
}

// Returns the parts of `text` between spaces, tabs and commas.
pub fn words(text: [u8]) -> List<[u8]> {
  text.split_in(separators).filter(word => not word.is_empty())
}

// After any blanks, it has one or more `#`, and then a space, a tab or its end, which may be a CR.
spec fn is_comment(line: [u8]) -> Bool {
  text = line.trim_start_chars(ascii_set(" \t\n\r\u{c}"))
  any count in 1..=text.size {
    (every at in 0..count { text[at] == '#' })
      and (count == text.size or text[count] is ' ' | '\t' | '\r')
  }
}

pub spec fn is_report(line: [u8]) -> Bool {
  opaque
  not past_marks(line).trim().is_empty() and not is_comment(past_marks(line))
}

pub spec fn name_of(line: [u8]) -> [u8] {
  (before_colon, after_colon) = past_marks(line).trim().cut(':')
  if after_colon is none { [] } else { before_colon }
}

// It has one or more `#` with a space or a tab on each side.
pub spec fn holds_note(name: [u8]) -> Bool {
  any end in 0..name.size { ends_note_sign(name, end) }
}

spec fn ends_note_sign(name: [u8], end: Int) -> Bool {
  name.get(end) is some(' ' | '\t') and any start in 1..end {
    name[start - 1] is ' ' | '\t' and every at in start..end { name[at] == '#' }
  }
}

// Returns the stack on a line, or none if the line is blank or a comment.
pub fn parse_stack(line: [u8]) -> List<Frame>? {
  claim if succeeds { (result is not none) == is_report(line) }
  claim if succeeds {
    not line.has(0) and (result is none or not holds_note(name_of(line)))
  }

  content = without_marks(line)
  check_one_line(content)
  text = content.trim()
  if text.is_empty() or begins_comment(content) { return none }

  (before_colon, after_colon) = text.cut(':')
  if after_colon is not none and has_note(before_colon) { fail Flaw.note_in_name }
  words(after_colon else before_colon).map(word => parse_frame(word))
}

// A `#` that's joined to anything else may begin a name, as in `#1234: 17 42`.
fn begins_comment(line: [u8]) -> Bool {
  claim result == is_comment(line)

  text = line.trim_start()
  end = text.skip(0, "#")
  end > 0 and (end == text.size or blanks.has(text[end]))
}

// A name such as `17 42 # see bug` is really a stack and the start of a note that has a colon.
pub fn has_note(name: [u8]) -> Bool {
  claim result == holds_note(name)

  var end = 0
  while name[end..].find('#') is some(found) {
    invariant end == 0 or name.get(end) != '#'
    invariant every at in 0..=end { not ends_note_sign(name, at) }

    start = end + found
    end = name.skip(start, "#")
    if start > 0 and end < name.size and is_gap(name[start - 1]) and is_gap(name[end]) {
      return true
    }
  }

  false
}

fn is_gap(byte: u8) -> Bool { byte is ' ' | '\t' }
