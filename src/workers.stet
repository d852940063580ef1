// Turns lines into signatures, and hands those to the shards.
import ./lines { Place }
import ./queues { Entry, Hasher, Queue }
import ./scanner
import ./shards { Shard }
import ./squeezer { Signatures, Squeezer }
import ./strips { Cursor, Strip }

pub data Settings {
  squeezer: Squeezer,
  hasher: Hasher,
  max_examples: Size,
  shard_count: Int where 1 <= it <= 256,
  queue_size: Size = 256,  // A queue waits for this many reports.
}

// Holds the shards and the workers that no core is using. A core takes one, uses it without a lock
// and puts it back. So one that's slow, as when a table grows, holds up no other.
pub unique type Depot { shards: List<Box<Shard>?>, workers: List<Box<Worker>> = [] }

pub locked port Shelf = Depot { take_shard, put_shard, take_worker, put_worker }

pub fn Depot.new(settings: Settings) -> Depot {
  Depot { shards: List.filled_by(settings.shard_count, _ => Box.of(Shard(settings.max_examples))) }
}

fn Depot.take_shard(edit self, index: Size) -> Box<Shard>? { @shards[index].take() }

fn Depot.put_shard(edit self, index: Size, take shard: Box<Shard>) { @shards[index] = shard }

fn Depot.take_worker(edit self) -> Box<Worker>? { @workers.pop() }

fn Depot.put_worker(edit self, take worker: Box<Worker>) { @workers.push(worker) }

// It has a queue for each shard. The other fields are only here to be reused.
pub unique type Worker {
  queues: List<Queue>,
  pub spare_text: List<u8> = [],
  strip: Strip = Strip {},
  signatures: Signatures = Signatures(),
}

fn Worker.new(settings: Settings) -> Worker {
  Worker { queues: List.filled(settings.shard_count, Queue {}) }
}

// Lends `work` a worker, which keeps its buffers and its queues from one use to the next.
pub fn with_worker<T, E>(settings: Settings, work: fn(edit Worker) -> T fails E) -> T fails E {
  var worker = Shelf.take_worker() else Box.of(Worker(settings))
  result = work(edit worker)
  Shelf.put_worker(worker)
  result
}

// Where some text came from. In a file, that's its offset.
pub type Origin = file(Place) | stream

// Adds the reports of `text`, as `scanner.read_strip` wants it, which follows `lines_before` lines.
// Returns the number of its last line.
pub fn Worker.add_lines(
  edit self,
  text: [u8],
  lines_before: Int,
  origin: Origin,
  settings: Settings,
) -> Int {
  var cursor = Cursor { line: lines_before + 1 }
  while cursor.at < text.size - scanner.padding {
    scanner.read_strip(text, edit cursor, edit @strip)
    settings.squeezer.squeeze(@strip, edit @signatures)
    @queue_strip(text, origin, settings)
    @deliver(settings.queue_size)
  }

  cursor.line - 1
}

simd fn Worker.queue_strip(edit self, text: [u8], origin: Origin, settings: Settings) {
  for index, span in @signatures.spans {
    cursor = @strip.reports[index].cursor
    size = span.end - span.start
    hash = settings.hasher.hash(@signatures.frames.slots, span.start, size)
    edit queue = @queues[((hash >> 32) * u64(@queues.size)) >> 32]
    place = if origin is :file(offset) { offset + cursor.at } else { cursor.line }
    entry = Entry { hash: u32.wrap(hash), size: u32(size), start: span.start, place }
    queue.push(@signatures.frames.slots, entry)
    if origin is :stream and settings.max_examples > 0 {
      queue.lines.add(place, text[cursor.at..].cut('\n').0)
    }
  }
}

// Empties each queue that has at least `size` reports, unless another core has its shard.
fn Worker.deliver(edit self, size: Size) {
  for index, edit queue in @queues {
    if queue.entries.size < size { continue }
    var shard = Shelf.take_shard(index) else continue
    shard.add(queue)
    Shelf.put_shard(index, shard)
    queue.clear()
  }
}

// Call this once every core has stopped. It delivers the reports that are still in queues.
pub fn finish(settings: Settings) -> List<Shard> {
  loop {
    var worker = Shelf.take_worker() else break
    worker.deliver(1)
  }

  List.filled_by(settings.shard_count, index => {
    boxed = Shelf.take_shard(index) else panic("every shard has been put back")
    take boxed.value
  })
}
