// Turns lines into signatures, and hands those to the shards.
import ./flows { Kind, Target }
import ./jobs { Job, Settings }
import ./lines { Place }
import ./queues { Entry, Hasher, Queue }
import ./reports { Frame }
import ./scanner
import ./shards { Shard }
import ./squeezer { Signatures, Span, Squeezer }
import ./strips { Cursor, Strip }

// Holds the shards and the workers that no core is using. A core takes one, uses it without a lock
// and puts it back. So one that's slow, as when a table grows, holds up no other.
pub unique type Depot { shards: List<Box<Shard>?>, workers: List<Box<Worker>> = [] }

pub locked port Shelf = Depot { take_shard, put_shard, take_worker, put_worker }

pub fn Depot.new(job: Job) -> Depot {
  Depot { shards: List.filled_by(job.settings.shard_count, index => Box.of(Shard(u8(index), job))) }
}

fn Depot.take_shard(edit self, index: Size) -> Box<Shard>? { @shards[index].take() }

fn Depot.put_shard(edit self, index: Size, take shard: Box<Shard>) { @shards[index] = shard }

fn Depot.take_worker(edit self) -> Box<Worker>? { @workers.pop() }

fn Depot.put_worker(edit self, take worker: Box<Worker>) { @workers.push(worker) }

// The reports that wait for one shard. One whose signature changes waits twice. It's first among
// the `arrivals` of its new signature's shard, with its old one at the same index of `departures`.
// Once it has a target, it joins the `reports` of its old signature's shard.
type Queues { reports: Queue = Queue(), arrivals: Queue = Queue(), departures: Queue = Queue() }

// Only the queues hold anything between uses. The other fields are here to be reused.
pub unique type Worker {
  queues: List<Queues>,
  pub spare_text: List<u8> = [],
  strip: Strip = Strip {},
  marked: Strip = Strip {},  // In a preview, the reports that have to be squeezed by both rules.
  do_most_change: Bool = false,  // If so, squeezing by the common rules first would be wasted.
  before: Squeezed = Squeezed {},
  after: Squeezed = Squeezed {},
}
  claim @strip.is_valid() and @marked.is_valid()

fn Worker.new(settings: Settings) -> Worker {
  Worker { queues: List.filled(settings.shard_count, Queues {}) }
}

// Lends `work` a worker, which keeps its buffers and its queues from one use to the next.
pub fn with_worker<T, E>(settings: Settings, work: fn(edit Worker) -> T fails E) -> T fails E {
  var worker = Shelf.take_worker() else Box.of(Worker(settings))
  result = work(edit worker)
  Shelf.put_worker(worker)
  result
}

// How much of some input has been read.
pub data Progress { lines: Int = 0, reports: Int = 0 }

// Adds the reports of `text`, as `scanner.read_strip` wants it, and counts on from `before`. If the
// text is from a file, it begins at `offset`.
pub fn Worker.add_lines(
  edit self,
  text: [u8],
  before: Progress,
  offset: Place?,
  job: Job,
) -> Progress {
  settings = job.settings
  keeps_text = offset is none and settings.max_examples > 0
  batch = Batch { text, offset, keeps_text }
  var cursor = Cursor { line: before.lines + 1 }, reports = before.reports

  // A text with a bad line may have left some, whose cursors mean nothing in this one.
  @marked.clear()
  while cursor.at < text.size - scanner.padding {
    scanner.read_strip(text, edit cursor, edit @strip)
    reports += @strip.reports.size
    if settings.new_squeezer is none {
      @before.fill(@strip, settings.squeezer, settings.hasher)
      @queue_reports(batch)
    } else if settings.common is some(common) and not @do_most_change {
      @before.fill(@strip, common.squeezer, settings.hasher)
      @do_most_change = 2 * @queue_unmarked(batch, common.marker) < @strip.reports.size
      if @marked.is_full() { @queue_marked(batch, settings) }
    } else {
      @do_most_change = 2 * @squeeze_twice(batch, settings) < @strip.reports.size
    }

    @deliver(settings.queue_size, job)
  }

  if not @marked.reports.is_empty() { @queue_marked(batch, settings) }
  Progress { lines: cursor.line - 1, reports }
}

fn Worker.queue_marked(edit self, batch: Batch, settings: Settings) {
  swap(edit @strip, edit @marked)
  _ = @squeeze_twice(batch, settings)
  swap(edit @strip, edit @marked)
  @marked.clear()
}

// Queues the strip's reports, and returns how many keep their signatures.
fn Worker.squeeze_twice(edit self, batch: Batch, settings: Settings) -> Size {
  new_squeezer = settings.new_squeezer else panic("this is a preview")
  @before.fill(@strip, settings.squeezer, settings.hasher)
  @after.fill(@strip, new_squeezer, settings.hasher)
  @queue_flows(batch)
}

// What it takes to queue the reports of one text.
type Batch { text: [u8], offset: Place?, keeps_text: Bool }

// The signatures of a strip under one set of rules, and their hashes.
type Squeezed { signatures: Signatures = Signatures(), hashes: List<u32> = [] }

simd fn Squeezed.fill(edit self, strip: Strip, squeezer: Squeezer, hasher: Hasher) {
  proved require strip.is_valid()

  squeezer.squeeze(strip, edit @signatures)
  @hashes.grow_to(@signatures.spans.size, 0)
  for index, span in @signatures.spans {
    @hashes[index] = hasher.hash(@signatures.frames.slots, span.start, span.end - span.start)
  }
}

inline fn Batch.entry(self, squeezed: Squeezed, index: Size, cursor: Cursor, kind: Kind) -> Entry {
  Span { start, end } = squeezed.signatures.spans[index]
  Entry {
    hash: squeezed.hashes[index],
    size: u32(end - start),
    start,
    place: if @offset is some(offset) { offset + cursor.at } else { cursor.line },
    target: Target { kind },
  }
}

inline fn Batch.push(
  self,
  edit queue: Queue,
  signatures: Signatures,
  entry: Entry,
  cursor: Cursor,
) {
  proved require entry.target.kind is not :several

  queue.push(signatures.frames.slots, entry)
  if @keeps_text { queue.lines.add(entry.place, @text[cursor.at..].cut('\n').0) }
}

// A table goes by the low bits of a hash, so this goes by the high ones.
inline fn shard_of(entry: Entry, shard_count: Size) -> Size {
  (Int(entry.hash) * shard_count) >> 32
}

inline fn Worker.queue_report(edit self, batch: Batch, index: Size, kind: Kind) {
  proved require kind is not :several

  cursor = @strip.reports[index].cursor
  entry = batch.entry(@before, index, cursor, kind)
  batch.push(edit @queues[shard_of(entry, @queues.size)].reports, @before.signatures, entry, cursor)
}

simd fn Worker.queue_reports(edit self, batch: Batch) {
  for index in 0..@strip.reports.size { @queue_report(batch, index, :nowhere) }
}

simd fn Worker.queue_flows(edit self, batch: Batch) -> Size {
  var kept_count: Size = 0
  for index in 0..@strip.reports.size {
    if @before.signatures.get(index) == @after.signatures.get(index) {
      @queue_report(batch, index, :kept)
      kept_count += 1
      continue
    }

    cursor = @strip.reports[index].cursor
    arrival = batch.entry(@after, index, cursor, :changed)
    departure = batch.entry(@before, index, cursor, :changed)
    edit queues = @queues[shard_of(arrival, @queues.size)]
    queues.arrivals.push(@after.signatures.frames.slots, arrival)
    batch.push(edit queues.departures, @before.signatures, departure, cursor)
  }

  kept_count
}

// Queues the reports whose signatures don't have the marker, and returns how many that was.
simd fn Worker.queue_unmarked(edit self, batch: Batch, marker: Frame?) -> Size {
  marked_before = @marked.reports.size
  for index in 0..@strip.reports.size {
    if marker is some(name) and @before.signatures.has(index, name) {
      @marked.add(@strip.stack(index), @strip.reports[index].cursor)
    } else {
      @queue_report(batch, index, :kept)
    }
  }

  @strip.reports.size - (@marked.reports.size - marked_before)
}

// Empties each queue that has at least `size` reports, unless another core has its shard.
fn Worker.deliver(edit self, size: Size, job: Job) {
  for index in 0..@queues.size {
    if @queues[index].arrivals.entries.size < size { continue }
    var shard = Shelf.take_shard(index) else continue
    shard.add_arrivals(edit @queues[index].arrivals, job)
    Shelf.put_shard(index, shard)
    @forward_departures(index)
  }

  for index, edit queues in @queues {
    if queues.reports.entries.size < size { continue }
    var shard = Shelf.take_shard(index) else continue
    shard.add(queues.reports, job)
    Shelf.put_shard(index, shard)
    queues.reports.clear()
  }
}

simd fn Worker.forward_departures(edit self, from: Size) {
  var departures = replace(edit @queues[from].departures, Queue())
  for index, entry in departures.entries {
    target = @queues[from].arrivals.entries[index].target
    edit reports = @queues[shard_of(entry, @queues.size)].reports
    reports.push(departures.frames.slots, Entry { ..entry, target })
    if not departures.lines.is_empty() {
      reports.lines.add(entry.place, departures.lines.text(index))
    }
  }

  departures.clear()
  @queues[from].departures = departures
  @queues[from].arrivals.clear()
}

// Call this once every core has stopped. It delivers the reports that are still in queues.
pub fn finish(job: Job) -> List<Shard> {
  loop {
    var worker = Shelf.take_worker() else break
    worker.deliver(1, job)
  }

  var shards = List.filled_by(job.settings.shard_count, index => {
    boxed = Shelf.take_shard(index) else panic("every shard has been put back")
    take boxed.value
  })

  shards.parallel_each((_, edit shard) => shard.finish())
  shards
}
