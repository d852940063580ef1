// Tallies a long input on all cores, a batch of lines at a time.
import cores
import io
import streams
import system
import ./preview
import ./reports { BadLine, byte_order_mark }
import ./rows { Buffer }
import ./scanner
import ./squeezer { Signatures, Squeezer }
import ./strips { Cursor, Strip }
import ./tally { Example, Tally }

// With `new_squeezer`, the tally is of a preview's flows.
pub data Settings {
  squeezer: Squeezer,
  new_squeezer: Squeezer? = none,
  seed: u64,
  max_examples: Size,
  batch_bytes: Size = 1 << 20,
}

type Input { reader: io.Reader, lines: streams.LineReader }

// What some lines came to. A batch doesn't know where in the input it is, so it holds a bad line
// until its turn comes, when that line's number is known.
type Batch { tally: Tally, line_count: Int = 0, bad_line: BadLine? = none }

fn Batch.new(settings: Settings) -> Batch {
  Batch { tally: Tally(settings.seed, settings.max_examples) }
}

fn Input.next(edit self) -> List<u8>? {
  is_first = @lines.at == 0
  has_more = @lines.next(() => @reader.next()) catch streams.LineTooLong(_) {
    panic("lines have no limit")
  }

  if not has_more { return none }
  var text = @lines.take_line_with_ending()
  if is_first and text.starts_with(byte_order_mark) { text.remove_range(0, byte_order_mark.size) }
  if not text.ends_with("\n") { text.push('\n') }
  text.grow_by(scanner.padding, 0)
  text
}

fn tally_batch(text: [u8], settings: Settings) -> Batch {
  var batch = Batch(settings), cursor = Cursor {}, strip = Strip {}, key = Buffer {}
  var signatures = Signatures(), new_signatures = Signatures()
  while cursor.at < text.size - scanner.padding {
    scanner.read_strip(text, edit cursor, edit strip) catch bad {
      batch.bad_line = bad
      break
    }

    batch.line_count = cursor.line - 1
    settings.squeezer.squeeze(strip, edit signatures)
    if settings.new_squeezer is some(squeezer) { squeezer.squeeze(strip, edit new_signatures) }
    for index, report in strip.reports {
      key.clear()
      key.extend(signatures.get(index))
      if settings.new_squeezer is not none {
        key.extend(new_signatures.get(index))
        preview.finish_key(edit key, signatures.get(index).size)
      }

      line = text[report.cursor.at..].cut('\n').0
      batch.tally.add(key.frames(), Example { line: report.cursor.line, text: line.trim() })
    }
  }

  batch
}

fn Batch.absorb(edit self, take later: Batch) {
  if later.bad_line is some(bad) { fail BadLine { ..bad, line: @line_count + bad.line } }
  @tally.absorb(later.tally, @line_count)
  @line_count += later.line_count
}

// Batches are added in the order of the input, so the number of cores doesn't change the result.
pub fn tally_input(take reader: io.Reader, settings: Settings) -> Tally {
  lines = streams.LineReader.new_batching(system.no_limit, settings.batch_bytes)
  (whole, _) = cores.fold_stream(
    Input { reader, lines },
    Input.next,
    :in_order,
    Batch(settings),
    text => tally_batch(text, settings),
    (edit so_far, take later) => so_far.absorb(later),
  )

  whole.tally
}
