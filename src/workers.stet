// Turns lines into signatures, and hands those to the shards.
part proofs/workers

import tasks
import ./common_rules { Common }
import ./flows { Kind, Side, Target }
import ./jobs { Job, Settings }
import ./lines { Place }
import ./meaning
import ./queues { Entry, Hasher, Item, Queue }
import ./reports { Frame }
import ./rules { Rules }
import ./scanner
import ./shards { Shard }
import ./squeezer { Signatures, Squeezer }
import ./strips { Cursor, Strip }

// Holds the shards and the workers that no core is using. A core takes one, uses it without a lock
// and puts it back. So one that's slow, as when a table grows, only holds up those whose queues
// for it are full.
pub unique type Depot { shards: List<Box<Shard>?>, workers: List<Box<Worker>> = [] }

pub locked port Shelf = Depot { take_shard, put_shard, take_worker, put_worker }

pub fn Depot.new(job: Job) -> Depot {
  Depot { shards: List.filled_by(job.settings.shard_count, index => Box.of(Shard(u8(index), job))) }
}

fn Depot.take_shard(edit self, index: Size) -> Box<Shard>? { @shards[index].take() }

fn Depot.put_shard(edit self, index: Size, take shard: Box<Shard>) { @shards[index] = shard }

fn Depot.take_worker(edit self) -> Box<Worker>? { @workers.pop() }

fn Depot.put_worker(edit self, take worker: Box<Worker>) { @workers.push(worker) }

// The reports that wait for one shard. One whose signature changes waits twice. It's first among
// the `arrivals` of its new signature's shard, with its old one at the same index of `departures`.
// Once it has a target, it joins the `reports` of its old signature's shard.
type Queues { reports: Queue = Queue(), arrivals: Queue = Queue(), departures: Queue = Queue() }

inline fn Queues.change_bytes(self) -> Int { @arrivals.byte_count() + @departures.byte_count() }

spec fn Queues.are_within(self, max_bytes: Int) -> Bool {
  @reports.byte_count() <= max_bytes
    and @arrivals.byte_count() + @departures.byte_count() <= max_bytes
}

// Only the queues hold anything between uses. The other fields are here to be reused.
pub unique type Worker {
  queues: List<Queues>,
  pub spare_text: List<u8> = [],
  strip: Strip = Strip {},
  affected: Strip = Strip {},  // In a preview, the reports that have to be squeezed by both rules.
  do_most_change: Bool = false,  // If so, squeezing by the common rules first would be wasted.
  before: Squeezed = Squeezed {},
  after: Squeezed = Squeezed {},

  last_read: ProofOnly<List<Crash>> = proof_only([]),  // The reports of the latest text.

  // What has gone to the shards, to be counted under the old rules and under the new.
  delivered: ProofOnly<List<Item>> = proof_only([]),
  delivered_as_new: ProofOnly<List<Item>> = proof_only([]),
}
  claim @strip.is_valid() and @affected.is_valid()

  // A report waits for the shard that its hash belongs to.
  claim every index, queues in @queues { queues.are_for(index, @queues.size) }
  claim every queues in @queues { queues.are_paired() }

// A report as it was read.
spec data Crash { place: Int, stack: List<Frame> }

// They're the reports that begin before `end`. In a stream, a place is a line's number instead.
spec fn are_read(crashes: [Crash], text: [u8], end: Int, offset: Place?) -> Bool {
  starts = scanner.report_starts(text, 0, end)
  crashes.size == starts.size and every index, crash in crashes {
    scanner.is_read_from(text, starts[index], crash.stack)
      and (offset is none or offset == crash.place - starts[index])
  }
}

// How many times the worker has queued this item for one side, whether or not it has left since.
spec fn Worker.queued(self, side: Side, item: Item) -> Int {
  gone = if side is :before { @delivered } else { @delivered_as_new }
  gone.count_of(item) + waiting(@queues, side, item)
}

// How many times it should queue the item for these reports: once for each that has its place, and
// whose stack has its signature under that side's rules.
spec fn due(crashes: [Crash], settings: Settings, side: Side, item: Item) -> Int {
  crashes.count(crash => item_for(crash, settings, side) == item)
}

spec fn item_for(crash: Crash, settings: Settings, side: Side) -> Item? {
  side_rules = settings.squeezers.rules(side) else return none
  signature = meaning.signature(crash.stack, side_rules)
  Item {
    place: crash.place,
    signature,
    hash: settings.hasher.hash_of(signature),
    target: Target {},
  }
}

spec fn Worker.has_queued(self, earlier: Worker, crashes: [Crash], settings: Settings) -> Bool {
  every side: Side {
    every item: Item {
      @queued(side, item) == earlier.queued(side, item) + due(crashes, settings, side, item)
    }
  }
}

fn Worker.new(settings: Settings) -> Worker {
  Worker { queues: List.filled(settings.shard_count, Queues {}) }
}

// Lends `work` a worker, which keeps its buffers and its queues from one use to the next.
pub fn with_worker<T, E>(settings: Settings, work: fn(edit Worker) -> T fails E) -> T fails E {
  var worker = Shelf.take_worker() else Box.of(Worker(settings))
  result = work(edit worker)
  Shelf.put_worker(worker)
  result
}

// How much of some input has been read.
pub data Progress { lines: Int = 0, reports: Int = 0 }

// Adds the reports of `text`, as `scanner.read_strip` wants it, and counts on from `before`. If the
// text is from a file, it begins at `offset`.
pub fn Worker.add_lines(
  edit self,
  text: [u8],
  before: Progress,
  offset: Place?,
  job: Job,
) -> Progress {
  // Each report that it reads is queued once for each set of rules, with its signature under them.
  claim if succeeds {
    @has_queued(old self, @last_read, job.settings)
      and result.reports == before.reports + @last_read.size
  }

  // It reads each report of the text once.
  claim if succeeds and scanner.is_padded(text) {
    are_read(@last_read, text, text.size - scanner.padding, offset)
  }

  // A damaged text is never accepted.
  claim if succeeds { scanner.has_no_zero(text, 0, text.size - scanner.padding) }

  // What's left waiting is within a fixed size, whatever the text and the other cores do.
  claim if succeeds {
    every queues in @queues { queues.are_within(job.settings.max_queue_bytes) }
  }

  settings = job.settings
  keeps_text = offset is none and settings.max_examples > 0
  batch = Batch { text, offset, keeps_text }
  var cursor = Cursor { line: before.lines + 1 }, reports = before.reports
  @last_read = proof_only([])

  // A text with a bad line may have left some, whose cursors mean nothing in this one.
  @affected.clear()
  while cursor.at < text.size - scanner.padding {
    invariant if scanner.is_padded(text) { cursor.at <= text.size - scanner.padding }
    invariant every side: Side {
      every item: Item {
        @owed(offset, settings, side, item)
          == (old self).queued(side, item) + due(@last_read, settings, side, item)
      }
    }

    spec from = cursor.at
    scanner.read_strip(text, edit cursor, edit @strip)
    proof one_more_strip(@last_read, @strip, text, from, cursor.at, offset)
    reports += @strip.reports.size
    @last_read = proof_only(@last_read + crashes_in(@strip, offset))
    @queue_strip(batch, settings)
    @deliver(settings.queue_size, job)
  }

  if not @affected.reports.is_empty() { @queue_affected(batch, settings) }
  @deliver(settings.queue_size, job)
  Progress { lines: cursor.line - 1, reports }
}

// Queues each report of the strip, or moves it to `affected`.
inline fn Worker.queue_strip(edit self, batch: Batch, settings: Settings) {
  claim @last_read == old @last_read
  claim settings.squeezers.after is not none or @affected == old @affected
  claim every side: Side {
    every item: Item {
      @owed(batch.offset, settings, side, item)
        == (old self).owed(batch.offset, settings, side, item)
          + due(crashes_in(old @strip, batch.offset), settings, side, item)
    }
  }

  squeezers = settings.squeezers
  if squeezers.after is none {
    @before.fill(@strip, squeezers.before, settings.hasher)
    @queue_reports(batch, proof_only(settings))
  } else if squeezers.common is some(common) and not @do_most_change {
    @before.fill(@strip, common.squeezer, settings.hasher)
    @do_most_change =
      2 * @queue_unaffected(batch, common.stand_in, proof_only(settings)) < @strip.reports.size
    if @affected.is_full() { @queue_affected(batch, settings) }
  } else {
    @do_most_change = 2 * @squeeze_twice(batch, settings) < @strip.reports.size
  }
}

fn Worker.queue_affected(edit self, batch: Batch, settings: Settings) {
  claim @has_queued(old self, crashes_in(old @affected, batch.offset), settings)
  claim @affected.reports.is_empty() and @last_read == old @last_read

  swap(edit @strip, edit @affected)
  _ = @squeeze_twice(batch, settings)
  swap(edit @strip, edit @affected)
  @affected.clear()
}

// Queues the strip's reports, and returns how many keep their signatures.
fn Worker.squeeze_twice(edit self, batch: Batch, settings: Settings) -> Size {
  claim @has_queued(old self, crashes_in(old @strip, batch.offset), settings)
  claim @affected == old @affected and @last_read == old @last_read

  new_squeezer = settings.squeezers.after else panic("this is a preview")
  @before.fill(@strip, settings.squeezers.before, settings.hasher)
  @after.fill(@strip, new_squeezer, settings.hasher)
  @queue_flows(batch, proof_only(settings))
}

// What it takes to queue the reports of one text.
type Batch { text: [u8], offset: Place?, keeps_text: Bool }

// The signatures of a strip under one set of rules, and their hashes.
type Squeezed { signatures: Signatures = Signatures(), hashes: List<u32> = [] }

simd fn Squeezed.fill(edit self, strip: Strip, squeezer: Squeezer, hasher: Hasher) {
  proved require strip.is_valid()
  claim @is_of(strip, squeezer.rules(), hasher)

  squeezer.squeeze(strip, edit @signatures)
  @hashes.grow_to(@signatures.extents.size, 0)
  for index, extent in @signatures.extents {
    @hashes[index] = hasher.hash(
      @signatures.frames.slots,
      extent.start,
      extent.end - extent.start,
      extent.is_overflow(),
    )
  }
}

inline fn Batch.entry(self, squeezed: Squeezed, index: Size, cursor: Cursor, kind: Kind) -> Entry {
  claim result.item(squeezed.signatures.frames.slots)
    == Item { ..squeezed.item(index, place_of(cursor, @offset)), target: Target { kind } }

  extent = squeezed.signatures.extents[index]
  Entry {
    hash: squeezed.hashes[index],
    size: u32(extent.end - extent.start),
    start: extent.start,
    is_overflow: extent.is_overflow(),
    place: if @offset is some(offset) { offset + cursor.at } else { cursor.line },
    target: Target { kind },
  }
}

inline fn Batch.push(
  self,
  edit queue: Queue,
  signatures: Signatures,
  entry: Entry,
  cursor: Cursor,
) {
  proved require entry.target.kind is not :several
  claim queue.items() == (old queue).items() + [entry.item(signatures.frames.slots)]

  queue.push(signatures.frames.slots, entry)
  if @keeps_text { queue.lines.add(entry.place, @text[cursor.at..].cut('\n').0) }
}

// A table goes by the low bits of a hash, so this goes by the high ones.
inline fn shard_of(hash: u32, shard_count: Size) -> Size { (Int(hash) * shard_count) >> 32 }

inline fn Worker.queue_report(edit self, batch: Batch, index: Size, kind: Kind) {
  proved require kind is :nowhere | :kept
  claim @only_queues_differ(old self)
  claim every side: Side {
    every item: Item {
      is_added = item == @before.item(index, place_at(@strip, index, batch.offset))
        and (side is :before or kind is :kept)
      @queued(side, item) == (old self).queued(side, item) + Int(is_added)
    }
  }

  cursor = @strip.reports[index].cursor
  entry = batch.entry(@before, index, cursor, kind)
  shard = shard_of(entry.hash, @queues.size)
  spec earlier = @queues
  batch.push(edit @queues[shard].reports, @before.signatures, entry, cursor)
  proof report_added(earlier, @queues, shard, entry.item(@before.signatures.frames.slots))
}

inline fn Worker.queue_change(edit self, batch: Batch, index: Size) {
  claim @only_queues_differ(old self)
  claim every side: Side {
    every item: Item {
      squeezed = if side is :before { @before } else { @after }
      @queued(side, item)
        == (old self).queued(side, item)
          + Int(item == squeezed.item(index, place_at(@strip, index, batch.offset)))
    }
  }

  cursor = @strip.reports[index].cursor
  arrival = batch.entry(@after, index, cursor, :nowhere)
  departure = batch.entry(@before, index, cursor, :changed)
  shard = shard_of(arrival.hash, @queues.size)
  spec earlier = @queues
  edit queues = @queues[shard]
  queues.arrivals.push(@after.signatures.frames.slots, arrival)
  batch.push(edit queues.departures, @before.signatures, departure, cursor)
  proof change_added(
    earlier,
    @queues,
    shard,
    departure.item(@before.signatures.frames.slots),
    arrival.item(@after.signatures.frames.slots),
  )
}

simd fn Worker.queue_reports(edit self, batch: Batch, settings: ProofOnly<Settings>) {
  proved require settings.squeezers.after is none
  proved require @before.is_of(@strip, settings.squeezers.before.rules(), settings.hasher)
  spec crashes = crashes_in(old @strip, batch.offset)
  claim @only_queues_differ(old self) and @has_queued(old self, crashes, settings)

  for index in 0..@strip.reports.size {
    invariant @only_queues_differ(old self) and @has_queued(old self, crashes[..index], settings)

    @queue_report(batch, index, :nowhere)
  }
}

simd fn Worker.queue_flows(edit self, batch: Batch, settings: ProofOnly<Settings>) -> Size {
  proved require @before.is_of(@strip, settings.squeezers.before.rules(), settings.hasher)
  proved require settings.squeezers.after is some(after)
    and @after.is_of(@strip, after.rules(), settings.hasher)
  spec crashes = crashes_in(old @strip, batch.offset)
  claim @only_queues_differ(old self) and @has_queued(old self, crashes, settings)

  var kept_count: Size = 0
  for index in 0..@strip.reports.size {
    invariant @only_queues_differ(old self) and @has_queued(old self, crashes[..index], settings)

    if @before.signatures.agrees_with(@after.signatures, index) {
      @queue_report(batch, index, :kept)
      kept_count += 1
    } else {
      @queue_change(batch, index)
    }
  }

  kept_count
}

// Queues the reports whose stacks don't have the stand-in name, and returns how many that was.
simd fn Worker.queue_unaffected(
  edit self,
  batch: Batch,
  stand_in: Frame?,
  settings: ProofOnly<Settings>,
) -> Size {
  proved require settings.squeezers.common is some(common)
    and stand_in == common.stand_in
    and @before.is_of(@strip, common.squeezer.rules(), settings.hasher)
  spec crashes = crashes_in(old @strip, batch.offset)
  claim @last_read == old @last_read
  claim every side: Side {
    every item: Item {
      @owed(batch.offset, settings, side, item)
        == (old self).owed(batch.offset, settings, side, item) + due(crashes, settings, side, item)
    }
  }

  affected_before = @affected.reports.size
  for index in 0..@strip.reports.size {
    invariant @last_read == old @last_read and @strip == old @strip and @before == old @before
    invariant every side: Side {
      every item: Item {
        @owed(batch.offset, settings, side, item)
          == (old self).owed(batch.offset, settings, side, item)
            + due(crashes[..index], settings, side, item)
      }
    }

    if stand_in is some(name) and @before.signatures.had(index, name) {
      spec earlier = crashes_in(@affected, batch.offset)
      @affected.add(@strip.stack(index), @strip.reports[index].cursor)
      prove crashes_in(@affected, batch.offset) == earlier + [crashes[index]]
    } else {
      proof if settings.squeezers.common is some(common)
          and settings.squeezers.after is some(after) {
        meaning.unaffected_signature_is_shared(
          crashes[index].stack,
          Common { rules: common.squeezer.rules(), stand_in },
          settings.squeezers.before.rules(),
          after.rules(),
        )
      }

      @queue_report(batch, index, :kept)
    }
  }

  @strip.reports.size - (@affected.reports.size - affected_before)
}

// Empties each queue that has at least `size` reports, unless another core has its shard. For one
// that takes too much memory, it waits for that core.
fn Worker.deliver(edit self, size: Size, job: Job) {
  spec max_bytes = job.settings.max_queue_bytes
  claim if succeeds { @has_only_delivered(old self) }
  claim if succeeds {
    every queues in @queues { queues.are_within(max_bytes) }
  }

  for index in 0..@queues.size {
    invariant every done in 0..index { @queues[done].change_bytes() <= max_bytes }

    @deliver_changes(index, size, job)
  }

  for index in 0..@queues.size {
    invariant every done in 0..index { @queues[done].reports.byte_count() <= max_bytes }

    @deliver_reports(index, size, job)
  }
}

inline fn Worker.deliver_changes(edit self, index: Size, size: Size, job: Job) {
  proved require index < @queues.size
  claim if succeeds { @has_only_delivered(old self) }
  claim if succeeds {
    have_same_changes(@queues, old @queues, except: index)
      and @queues[index].change_bytes() <= job.settings.max_queue_bytes
  }

  is_full = @queues[index].change_bytes() > job.settings.max_queue_bytes
  if not is_full and @queues[index].arrivals.entries.size < size { return }
  var shard = take_shard(index, must_wait: is_full) else return
  spec earlier = @queues
  shard.add_arrivals(edit @queues[index].arrivals, job) catch e {
    replace_shard(index, job)
    fail e
  }

  proof one_shard_differs(earlier, @queues, index)
  Shelf.put_shard(index, shard)
  @forward_departures(index)
}

inline fn Worker.deliver_reports(edit self, index: Size, size: Size, job: Job) {
  proved require index < @queues.size
  claim if succeeds { @has_only_delivered(old self) }
  claim if succeeds {
    differ_in_reports(@queues, old @queues, index)
      and @queues[index].reports.byte_count() <= job.settings.max_queue_bytes
  }

  is_full = @queues[index].reports.byte_count() > job.settings.max_queue_bytes
  if not is_full and @queues[index].reports.entries.size < size { return }
  var shard = take_shard(index, must_wait: is_full) else return
  @hand_over_reports(index, edit shard, job) catch e {
    replace_shard(index, job)
    fail e
  }

  Shelf.put_shard(index, shard)
}

// No core waits for a shard while it has another, so each comes back, even in a run that's failing.
fn take_shard(index: Size, must_wait: Bool) -> Box<Shard>? {
  claim if must_wait { result is not none }

  var shard = Shelf.take_shard(index)
  while must_wait and shard is none {
    tasks.uncanceled(forever, () => {
      if tasks.sleep(50us) is :canceled { panic("this can't be canceled") }
    })

    shard = Shelf.take_shard(index)
  }

  shard
}

// A failure can leave a shard half changed, and ends the run. But that's only once the pieces
// before this one are done, and their cores may be waiting for the shard. So they get an empty one.
fn replace_shard(index: Size, job: Job) { Shelf.put_shard(index, Box.of(Shard(u8(index), job))) }

inline fn Worker.hand_over_reports(edit self, index: Size, edit shard: Shard, job: Job) {
  claim if succeeds { @has_only_delivered(old self) }
  claim if succeeds {
    shards.has_counted(shard.groups, old shard.groups, (old @queues)[index].reports.items())
  }

  claim if succeeds {
    differ_in_reports(@queues, old @queues, index) and @queues[index].reports.byte_count() == 0
  }

  edit queue = @queues[index].reports
  shard.add(queue, job)
  @delivered = proof_only(@delivered + untargeted(queue.items()))
  @delivered_as_new = proof_only(@delivered_as_new + kept_in(queue.items()))
  queue.clear()
}

simd fn Worker.forward_departures(edit self, from: Size) {
  spec arrived = (old @queues)[from].arrivals.items()
  spec leaving = (old @queues)[from].departures.items()
  proved require from < @queues.size
    and every item in @queues[from].arrivals.items() { item.target.kind is :changed }
  claim @has_only_delivered(old self)

  claim have_same_changes(@queues, old @queues, except: from) and @queues[from].change_bytes() == 0

  // Each report goes on with the target that it got as an arrival.
  claim are_forwarded(@queues, leaving, arrived, leaving.size)

  spec given = @queues
  var departures = replace(edit @queues[from].departures, Queue())
  for index, entry in departures.entries {
    invariant @queues.size == given.size and are_forwarded(@queues, leaving, arrived, index)
    invariant have_same_changes(@queues, given, except: from)

    invariant every item: Item {
      waiting(@queues, :before, item) + untargeted(leaving).count_of(item)
        == waiting(given, :before, item) + untargeted(leaving[..index]).count_of(item)
    }

    invariant every item: Item {
      waiting(@queues, :after, item) == waiting(given, :after, item)
    }

    target = @queues[from].arrivals.entries[index].target
    prove target == arrived[index].target and entry.item(departures.frames.slots) == leaving[index]
    shard = shard_of(entry.hash, @queues.size)
    spec earlier = @queues
    edit reports = @queues[shard].reports
    reports.push(departures.frames.slots, Entry { ..entry, target })
    if not departures.lines.is_empty() {
      reports.lines.add(entry.place, departures.lines.text(index))
    }

    proof report_added(earlier, @queues, shard, Item { ..leaving[index], target })
    prove untargeted(leaving[..index + 1])
      == untargeted(leaving[..index]) + [leaving[index].untargeted()]
  }

  departures.clear()
  @queues[from].departures = departures
  @queues[from].arrivals.clear()
  @delivered_as_new = proof_only(@delivered_as_new + untargeted(arrived))
}

// Call this once every core has stopped. It delivers the reports that are still in queues.
pub fn finish(job: Job) -> List<Shard> {
  loop {
    var worker = Shelf.take_worker() else break
    worker.deliver(1, job)
  }

  var shards = List.filled_by(job.settings.shard_count, index => {
    boxed = Shelf.take_shard(index) else panic("every shard has been put back")
    take boxed.value
  })

  shards.parallel_each((_, edit shard) => shard.finish())
  shards
}
