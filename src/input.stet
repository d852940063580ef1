// Reads the input on all cores, a piece at a time.
import cores
import io
import streams
import system
import ./files { ReportFile }
import ./jobs { Job, Settings }
import ./lines { Place }
import ./listing { Example }
import ./reports { BadLine }
import ./scanner
import ./shards { Shard }
import ./workers { Depot, Progress, Shelf, Worker }

// For a smaller file, huge pages would cost more to clear than they save.
const huge_page_bytes = 64 << 20

type Stream { reader: io.Reader, lines: streams.LineReader, line_count: Int = 0 }

// Some whole lines, as `scanner.read_strip` wants them.
type Piece { text: List<u8>, lines_before: Int }

fn Stream.next(edit self) -> Piece? {
  has_more = @lines.next(() => @reader.next()) catch streams.LineTooLong(_) {
    panic("lines have no limit")
  }

  if not has_more { return none }
  var text = @lines.take_line_with_ending()
  if not text.ends_with("\n") { text.push('\n') }
  lines_before = @line_count
  @line_count += text.count(byte => byte == '\n')
  text.grow_by(scanner.padding, 0)
  Piece { text, lines_before }
}

pub unique type Input = file(ReportFile) | stream(io.Reader, piece_bytes: Size)

// Opens a file, or with none standard input.
pub fn open(path: Path?, piece_bytes: Size = 2 << 20) -> Input {
  regular_file = match path {
    some(named) => if is_regular(named) { io.open(named) } else { none }
    none => io.open_stdin()
  }

  file = take regular_file else return :stream(io.reader_or_stdin(path), piece_bytes)
  size = file.size()

  // Files in /proc and /sys give these sizes, whatever they hold.
  if size == 0 or size == 4096 { return :stream(file.into_reader(), piece_bytes) }
  :file(ReportFile { file, size, piece_bytes })
}

// Whatever goes wrong here is left for opening the file to report.
fn is_regular(path: Path) -> Bool {
  (io.stat(path) catch _ { none })?.kind == :file
}

// For a file, `lines_before` counts the lines that come before each piece.
pub data Tally { shards: List<Shard>, job: Job, report_count: Int, lines_before: List<Int> }

// Reports are counted as they're read, before any queue or shard has them. If one were then lost or
// counted twice, the run would stop here, and not print wrong numbers.
pub fn Tally.check_total(self, total: Int) {
  claim total == @report_count

  if total != @report_count {
    panic("the groups don't add up to the reports that were read")
  }
}

pub fn tally(take input: Input, take settings: Settings) -> Tally {
  (file, stream): (ReportFile?, Stream?) = match take input {
    :file(file) => (file, none)
    :stream(reader, piece_bytes) => {
      (
        none,
        Stream { reader, lines: streams.LineReader.new_batching(system.no_limit, piece_bytes) },
      )
    }
  }

  if file is some(large) and large.size >= huge_page_bytes { cores.use_huge_pages() }
  job = Job { settings, file }
  with Shelf = Depot(job) {
    var totals = Totals {}
    if take stream is some(source) { totals.report_count = add_stream(source, job) }
    if job.file is some(source) { totals = add_file(source, job) }
    Totals { report_count, lines_before } = take totals
    Tally { shards: workers.finish(job), job, report_count, lines_before }
  }
}

// Returns the number of reports. If several pieces have a bad line, the fold fails with the first.
fn add_stream(take stream: Stream, job: Job) -> Int {
  (report_count, _) = cores.fold_stream(
    stream,
    Stream.next,
    :in_order,
    0,
    piece => workers.with_worker(job.settings, (edit worker) => {
      worker.add_lines(piece.text, Progress { lines: piece.lines_before }, none, job).reports
    }),
    (edit total, take count) => { total += count },
  )

  report_count
}

// A piece of a file doesn't know how many lines come before it. So it holds a bad line until its
// turn comes, when that line's number is known.
type Outcome = added(Progress) | bad_line(BadLine)

type Totals { report_count: Int = 0, lines_before: List<Int> = [0] }

fn add_file(file: ReportFile, job: Job) -> Totals {
  cores.fold(
    List.filled_by(file.piece_count(), piece => piece),
    :in_order,
    Totals {},
    piece => workers.with_worker(job.settings, (edit worker) => {
      add_piece(file, piece, edit worker, job)
    }),
    (edit totals, take outcome) => {
      so_far = totals.lines_before[totals.lines_before.size - 1]
      match outcome {
        :added(added) => {
          totals.lines_before.push(so_far + added.lines)
          totals.report_count += added.reports
        }
        :bad_line(bad) => fail BadLine(so_far + bad.line, bad.problem)
      }
    },
  )
}

fn add_piece(file: ReportFile, index: Size, edit worker: Worker, job: Job) -> Outcome {
  var text = worker.spare_text.take()
  var piece = file.open_piece(index, edit text)
  added = add_texts(file, edit piece, edit text, edit worker, job) catch BadLine(bad) {
    return :bad_line(bad)
  }

  worker.spare_text = text
  :added(added)
}

fn add_texts(
  file: ReportFile,
  edit piece: files.Piece,
  edit text: List<u8>,
  edit worker: Worker,
  job: Job,
) -> Progress {
  // The worker reads as many reports as the piece hands out.
  claim if succeeds {
    piece.is_done() and result.reports == piece.handed_out.count - old piece.handed_out.count
  }

  var added = Progress {}
  while not piece.is_done() {
    offset = piece.at
    size = piece.read_more(file, edit text)
    added = worker.add_lines(text[..size + scanner.padding], added, offset, job)
  }

  added
}

// Returns the reports at these places.
pub fn Tally.examples(self, places: [Place]) -> Map<Place, Example> {
  var examples = Map.of(places.sorted(), place => (place, Example { line: place, text: [] }))
  if @job.file is some(file) {
    sorted = examples.keys()
    for at, example in take file.examples(sorted, @lines_before) { examples[sorted[at]] = example }
  }

  for shard in @shards {
    shard.examples.lines.for_each((place, text) => {
      if edit examples.get(place) is some(example) { example.text = text }
    })
  }

  examples
}
