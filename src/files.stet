// Reads a regular file of reports at any offset. So all cores can read it at once, and a report
// needn't be kept to be shown later: its place is the offset of its line.
import cores
import io
import ./lines { Place }
import ./listing { Example }
import ./reports { byte_order_mark }
import ./scanner

// A read is about this long, so that the text is still in the cache when it's scanned.
const read_bytes = 1 << 17

// How far to read ahead for the end of a line, at the first try.
const line_bytes = 640

// The file is cut into pieces, and each line belongs to the piece in which it begins. Whatever is
// added to the file after its first `size` bytes is left out.
pub data ReportFile { file: io.File, size: Size, piece_bytes: Size where it > 0 }

pub fn ReportFile.piece_count(self) -> Size { @size.ceil_div(@piece_bytes) }

pub fn ReportFile.end_of_piece(self, piece: Size) -> Place {
  min((piece + 1) * @piece_bytes, @size)
}

// Returns where the piece's first line begins, or the piece's end if it has none.
pub fn ReportFile.first_line_of(self, piece: Size, edit text: List<u8>) -> Place {
  start = piece * @piece_bytes
  end = @end_of_piece(piece)
  if start <= byte_order_mark.size {
    size = @read(0, byte_order_mark.size, edit text)
    if text[..size] == byte_order_mark { return min(size, end) }
    if start == 0 { return 0 }
  }

  var at = start - 1, wanted = line_bytes
  while at < end {
    size = @read(at, min(wanted, end - at), edit text)
    if text[..size].find('\n') is some(found) { return at + found + 1 }
    at += size
    wanted = read_bytes
  }

  end
}

// Reads one or more whole lines, from the one at `start` on, that begin before `end`. Returns their
// size. They're left at the front of `text`, with the LF and padding that the scanner wants.
pub fn ReportFile.read_lines(self, start: Place, end: Place, edit text: List<u8>) -> Size {
  require 0 <= start < end <= @size

  last = end - start - 1
  var wanted = min(last + line_bytes, read_bytes)
  loop {
    var size = @read(start, wanted, edit text)
    if start + size == @size and text[size - 1] != '\n' {
      text[size] = '\n'
      size += 1
    }

    if last < size and text[last..size].find('\n') is some(found) { return last + found + 1 }
    if text[..size].find_last('\n') is some(found) { return found + 1 }
    wanted *= 4
  }
}

// Reads `wanted` bytes, or as many as there are, and returns how many that was.
fn ReportFile.read(self, start: Place, wanted: Size, edit text: List<u8>) -> Size {
  size = min(wanted, @size - start)
  text.grow_to(size + 1 + scanner.padding, 0)

  // The file has become shorter.
  if @file.read_at(start, edit text[..size]) < size { fail @file.error(:busy) }
  size
}

// Returns the reports at these places, which are sorted. `lines_before` counts the lines that come
// before each piece.
pub fn ReportFile.examples(self, places: [Place], lines_before: [Int]) -> List<Example> {
  by_piece = places.chunks_by(place => place / @piece_bytes)
  cores.map(by_piece, in_piece => @examples_in_piece(in_piece, lines_before)).flatten()
}

fn ReportFile.examples_in_piece(self, places: [Place], lines_before: [Int]) -> List<Example> {
  piece = places[0] / @piece_bytes
  var text = List<u8>(), examples = List<Example>(), line = lines_before[piece] + 1
  var start = @first_line_of(piece, edit text)
  while examples.size < places.size {
    if start > places[examples.size] { fail @file.error(:changed) }
    size = @read_lines(start, places[places.size - 1] + 1, edit text)
    var at = 0
    while at < size and examples.size < places.size {
      end = at + (text[at..size].find('\n') else size - at) + 1
      if start + at == places[examples.size] {
        examples.push(Example { line, text: text[at..end].trim() })
      }

      (at, line) = (end, line + 1)
    }

    start += size
  }

  examples
}
