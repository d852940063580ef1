// Reads a regular file of reports at any offset. So all cores can read it at once, and a report
// needn't be kept to be shown later: its place is the offset of its line.
part proofs/files

import cores
import io
import ./lines { Place }
import ./listing { Example }
import ./scanner

// A read is about this long, so that the text is still in the cache when it's scanned.
const read_bytes = 1 << 17

// How far to read ahead for the end of a line, at the first try.
const line_bytes = 640

// The file is cut into pieces, and each line belongs to the piece in which it begins. Whatever is
// added to the file after its first `size` bytes is left out.
pub data ReportFile { file: io.File, size: Size, piece_bytes: Size where it > 0 }

pub fn ReportFile.piece_count(self) -> Size { @size.ceil_div(@piece_bytes) }

fn ReportFile.end_of_piece(self, piece: Size) -> Place { min((piece + 1) * @piece_bytes, @size) }

// The reads so far have agreed with `contents`, which is the file without what was added later.
pub spec fn ReportFile.holds(self, contents: [u8]) -> Bool {
  contents.size == @size and io.holds(@file.name, contents)
}

// The file's lines, the last of which ends in LF too.
pub spec fn body_of(contents: [u8]) -> [u8] { contents + ['\n'] }

pub spec fn starts_line(contents: [u8], at: Int) -> Bool {
  at == 0 or body_of(contents).get(at - 1) == '\n'
}

// How many reports begin at an offset in `from..to`.
pub spec fn reports_in(contents: [u8], from: Int, to: Int) -> Int {
  scanner.report_starts(body_of(contents), from, to).size
}

pub spec fn ReportFile.reports_in_piece(self, contents: [u8], piece: Int) -> Int {
  reports_in(contents, min(piece * @piece_bytes, @size), min((piece + 1) * @piece_bytes, @size))
}

// Each report of the file is in one piece.
pub proof fn pieces_add_up(file: ReportFile, contents: [u8]) {
  claim range_list(0, file.piece_count()).sum(piece => file.reports_in_piece(contents, piece))
    == reports_in(contents, 0, file.size)

  first_pieces_add_up(file, contents, file.piece_count())
}

// A piece that's being read. Its next line begins at `at`.
pub type Piece {
  index: ProofOnly<Size>,
  pub readonly at: Place,
  end: Place,
  pub readonly handed_out: ProofOnly<Reports>,
}

pub spec data Reports { count: Int }

pub fn Piece.is_done(self) -> Bool { @at >= @end }

// The texts that it has handed out have the reports that begin in the piece before `at`.
pub spec fn Piece.follows(self, file: ReportFile, contents: [u8]) -> Bool {
  @end == min((@index + 1) * file.piece_bytes, file.size)
    and has_read(contents, @index * file.piece_bytes, @at, @end, @handed_out.count)
}

pub fn ReportFile.open_piece(self, index: Size, edit text: List<u8>) -> Piece {
  require index < @piece_count()
  claim never uses files except [files.read]
  claim if succeeds { result.index == index and result.handed_out.count == 0 }
  claim every contents: List<u8> {
    if succeeds and @holds(contents) { result.follows(self, contents) }
  }

  (at, end) = (@first_line_of(index, edit text), @end_of_piece(index))
  prove every contents: List<u8> {
    if @holds(contents) { has_read(contents, index * @piece_bytes, at, end, 0) }
  } by {
    before_first_line(contents, index * @piece_bytes, at, end)
  }

  Piece { index: proof_only(index), at, end, handed_out: proof_only(Reports { count: 0 }) }
}

// Reads the next few lines, as `ReportFile.read_lines` does.
pub fn Piece.read_more(edit self, file: ReportFile, edit text: List<u8>) -> Size {
  claim never uses files except [files.read]
  claim if succeeds {
    result + scanner.padding <= text.size
      and scanner.is_padded(text[..result + scanner.padding])
      and @handed_out.count
        == old @handed_out.count
          + scanner.report_starts(text[..result + scanner.padding], 0, result).size
  }

  // In the end it has handed out each report that begins in the piece, and no other.
  claim every contents: List<u8> {
    if succeeds and file.holds(contents) and (old self).follows(file, contents) {
      @follows(file, contents)
        and (not @is_done() or @handed_out.count == file.reports_in_piece(contents, old @index))
    }
  }

  size = file.read_lines(@at, @end, edit text)
  spec padded = text[..size + scanner.padding]
  spec count = @handed_out.count + scanner.report_starts(padded, 0, size).size
  prove every contents: List<u8> {
    if file.holds(contents) and @follows(file, contents) {
      has_read(contents, @index * file.piece_bytes, @at + size, @end, count)
    }
  } by {
    more_lines(contents, @index * file.piece_bytes, @at, @end, @handed_out.count, padded, size)
  }

  @at += size
  @handed_out = proof_only(Reports { count })
  size
}

// Returns where the piece's first line begins, or the piece's end if it has none.
fn ReportFile.first_line_of(self, piece: Size, edit text: List<u8>) -> Place {
  spec piece_end = min((piece + 1) * @piece_bytes, @size)
  claim every contents: List<u8> {
    if succeeds and @holds(contents) and piece * @piece_bytes < @size {
      piece * @piece_bytes <= result <= piece_end
        and has_no_line_in(contents, piece * @piece_bytes, result)
        and (result == piece_end or starts_line(contents, result))
    }
  }

  start = piece * @piece_bytes
  end = @end_of_piece(piece)
  if start == 0 { return 0 }

  var at = start - 1, wanted = line_bytes
  while at < end {
    invariant at >= start - 1 and every contents: List<u8> {
      if @holds(contents) {
        every i in start - 1..min(at, end) { contents[i] != '\n' }
      }
    }

    size = @read(at, min(wanted, end - at), edit text)
    if text[..size].find('\n') is some(found) { return at + found + 1 }
    at += size
    wanted = read_bytes
  }

  end
}

// Reads one or more whole lines, from the one at `start` on, that begin before `end`. Returns their
// size. They're left at the front of `text`, with the LF and padding that the scanner wants.
pub fn ReportFile.read_lines(self, start: Place, end: Place, edit text: List<u8>) -> Size {
  require 0 <= start < end <= @size
  claim if succeeds {
    1 <= result and result + scanner.padding <= text.size and text[result - 1] == '\n'
  }

  claim every contents: List<u8> {
    if succeeds and @holds(contents) { are_lines_at(text, result, contents, start, end) }
  }

  last = end - start - 1
  var wanted = min(last + line_bytes, read_bytes)
  loop {
    var size = @read(start, wanted, edit text)
    if start + size == @size and text[size - 1] != '\n' {
      text[size] = '\n'
      size += 1
    }

    if last < size and text[last..size].find('\n') is some(found) { return last + found + 1 }
    if text[..size].find_last('\n') is some(found) { return found + 1 }
    wanted *= 4
  }
}

// Reads `wanted` bytes, or as many as there are, and returns how many that was.
fn ReportFile.read(self, start: Place, wanted: Size, edit text: List<u8>) -> Size {
  claim if succeeds {
    0 <= start
      and result == min(wanted, @size - start)
      and result + 1 + scanner.padding <= text.size
  }

  claim every contents: List<u8> {
    if succeeds and @holds(contents) { text[..result] == contents[start..start + result] }
  }

  size = min(wanted, @size - start)
  text.grow_to(size + 1 + scanner.padding, 0)

  // The file has become shorter.
  if @file.read_at(start, edit text[..size]) < size { fail @file.error(:changed) }
  size
}

// Returns the reports at these places, which are sorted. `lines_before` counts the lines that come
// before each piece.
pub fn ReportFile.examples(self, places: [Place], lines_before: [Int]) -> List<Example> {
  by_piece = places.chunks_by(place => place / @piece_bytes)
  cores.map(by_piece, in_piece => @examples_in_piece(in_piece, lines_before)).flatten()
}

fn ReportFile.examples_in_piece(self, places: [Place], lines_before: [Int]) -> List<Example> {
  piece = places[0] / @piece_bytes
  var text = List<u8>(), examples = List<Example>(), line = lines_before[piece] + 1
  var start = @first_line_of(piece, edit text)
  while examples.size < places.size {
    if start > places[examples.size] { fail @file.error(:changed) }
    size = @read_lines(start, places[places.size - 1] + 1, edit text)
    var at = 0
    while at < size and examples.size < places.size {
      end = at + (text[at..size].find('\n') else size - at) + 1
      if start + at == places[examples.size] {
        examples.push(Example { line, text: text[at..end - 1] })
      }

      (at, line) = (end, line + 1)
    }

    start += size
  }

  examples
}
