// Reads the input on all cores, a piece at a time.
import cores
import io
import streams
import system
import ./reports { byte_order_mark }
import ./scanner
import ./shards { Shard }
import ./workers { Depot, Settings, Shelf }

type Stream { reader: io.Reader, lines: streams.LineReader, line_count: Int = 0 }

// Some whole lines, as `scanner.read_strip` wants them.
type Piece { text: List<u8>, lines_before: Int }

fn Stream.next(edit self) -> Piece? {
  is_first = @lines.at == 0
  has_more = @lines.next(() => @reader.next()) catch streams.LineTooLong(_) {
    panic("lines have no limit")
  }

  if not has_more { return none }
  var text = @lines.take_line_with_ending()
  if is_first and text.starts_with(byte_order_mark) { text.remove_range(0, byte_order_mark.size) }
  if not text.ends_with("\n") { text.push('\n') }
  lines_before = @line_count
  @line_count += text.count(byte => byte == '\n')
  text.grow_by(scanner.padding, 0)
  Piece { text, lines_before }
}

// If several pieces have a bad line, the fold fails with the first.
pub fn tally(
  take reader: io.Reader,
  settings: Settings,
  piece_bytes: Size = 1 << 20,
) -> List<Shard> {
  lines = streams.LineReader.new_batching(system.no_limit, piece_bytes)
  with Shelf = Depot(settings) {
    _ = cores.fold_stream(
      Stream { reader, lines },
      Stream.next,
      :in_order,
      (),
      piece => workers.with_worker(settings, (edit worker) => {
        worker.add_lines(piece.text, piece.lines_before, settings)
      }),
      (edit _, take _) => {},
    )

    workers.finish(settings)
  }
}
