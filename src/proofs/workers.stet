// Counts what a worker holds, so that claims can say that no report is lost or queued twice.
part of workers

spec fn untargeted(items: [Item]) -> [Item] { items.map(item => item.untargeted()) }

// A report that keeps its signature is counted under the new rules without being an arrival.
spec fn kept_in(items: [Item]) -> [Item] {
  untargeted(items.filter(item => item.target.kind is :kept))
}

spec fn Queues.count_of(self, side: Side, item: Item) -> Int {
  if side is :before {
    untargeted(@reports.items()).count_of(item) + untargeted(@departures.items()).count_of(item)
  } else {
    kept_in(@reports.items()).count_of(item) + untargeted(@arrivals.items()).count_of(item)
  }
}

spec fn waiting(queues: [Queues], side: Side, item: Item) -> Int {
  queues.sum(each => each.count_of(side, item))
}

proof fn one_shard_differs(before: [Queues], after: [Queues], at: Int) {
  require 0 <= at < before.size, after == before.with_item_at(at, after.get(at) else before[at])
  claim every side: Side {
    every item: Item {
      waiting(after, side, item) - after[at].count_of(side, item)
        == waiting(before, side, item) - before[at].count_of(side, item)
    }
  }
}

proof fn one_more_item(items: [Item], added: Item) {
  claim untargeted(items + [added]) == untargeted(items) + [added.untargeted()]
  claim kept_in(items + [added])
    == kept_in(items) + if added.target.kind is :kept { [added.untargeted()] } else { [] }
}

proof fn report_added(before: [Queues], after: [Queues], at: Int, added: Item) {
  require 0 <= at < before.size,
    after.size == before.size,
    after == before.with_item_at(at, after[at])
  require after[at].reports.items() == before[at].reports.items() + [added]
  require after[at].arrivals == before[at].arrivals, after[at].departures == before[at].departures
  claim every side: Side {
    every item: Item {
      is_added = item == added.untargeted() and (side is :before or added.target.kind is :kept)
      waiting(after, side, item) == waiting(before, side, item) + Int(is_added)
    }
  }

  one_more_item(before[at].reports.items(), added)
}

proof fn change_added(before: [Queues], after: [Queues], at: Int, departure: Item, arrival: Item) {
  require 0 <= at < before.size,
    after.size == before.size,
    after == before.with_item_at(at, after[at])
  require after[at].reports == before[at].reports
  require after[at].departures.items() == before[at].departures.items() + [departure]
  require after[at].arrivals.items() == before[at].arrivals.items() + [arrival]
  claim every side: Side {
    every item: Item {
      added = if side is :before { departure } else { arrival }
      waiting(after, side, item) == waiting(before, side, item) + Int(item == added.untargeted())
    }
  }

  one_shard_differs(before, after, at)
  one_more_item(before[at].departures.items(), departure)
  one_more_item(before[at].arrivals.items(), arrival)
}

spec fn Queues.are_for(self, shard: Int, shard_count: Int) -> Bool {
  (every item in @reports.items() { (item.hash * shard_count) >> 32 == shard })
    and every item in @arrivals.items() { (item.hash * shard_count) >> 32 == shard }
}

spec fn Queues.are_paired(self) -> Bool {
  @arrivals.items().size == @departures.items().size
    and every at, item in @arrivals.items() { item.place == @departures.items()[at].place }
}

spec fn are_forwarded(queues: [Queues], leaving: [Item], arrived: [Item], count: Int) -> Bool {
  count <= leaving.size and count <= arrived.size and every at in 0..count {
    queues.get((leaving[at].hash * queues.size) >> 32) is some(to)
      and to.reports.items().has(Item { ..leaving[at], target: arrived[at].target })
  }
}

spec fn place_of(cursor: Cursor, offset: Place?) -> Int {
  if offset is some(start) { start + cursor.at } else { cursor.line }
}

spec fn place_at(strip: Strip, index: Int, offset: Place?) -> Int {
  place_of(strip.reports.get(index)?.cursor else Cursor {}, offset)
}

spec fn crashes_in(strip: Strip, offset: Place?) -> [Crash] {
  opaque

  claim result.size == strip.reports.size
  claim every index, crash in result {
    crash == Crash { place: place_at(strip, index, offset), stack: strip.stack_at(index) }
  }

  range_list(0, strip.reports.size)
    .map(index => Crash { place: place_at(strip, index, offset), stack: strip.stack_at(index) })
}

proof fn one_more_strip(
  crashes: [Crash],
  strip: Strip,
  text: [u8],
  from: Int,
  to: Int,
  offset: Place?,
) {
  require 0 <= from,
    are_read(crashes, text, from, offset),
    scanner.has_reports(strip, text, from, to)
  claim are_read(crashes + crashes_in(strip, offset), text, to, offset)

  scanner.starts_join(text, 0, from, to)
}

// What has been queued, and what will be for the affected reports.
spec fn Worker.owed(self, offset: Place?, settings: Settings, side: Side, item: Item) -> Int {
  @queued(side, item) + due(crashes_in(@affected, offset), settings, side, item)
}

spec fn Squeezed.is_of(self, strip: Strip, rules: Rules, hasher: Hasher) -> Bool {
  @signatures.is_valid() and every index in 0..strip.reports.size {
    @signatures.signature_at(index) == meaning.signature(strip.stack_at(index), rules)
      and @signatures.names_at(index) == meaning.names_in(strip.stack_at(index), rules)
      and @hashes.get(index) == hasher.hash_of(@signatures.signature_at(index))
  }
}

spec fn Squeezed.item(self, index: Int, place: Int) -> Item {
  Item {
    place,
    signature: @signatures.signature_at(index),
    hash: @hashes.get(index) else 0,
    target: Target {},
  }
}

spec fn Worker.only_queues_differ(self, earlier: Worker) -> Bool {
  @strip == earlier.strip
    and @affected == earlier.affected
    and @before == earlier.before
    and @after == earlier.after
    and @last_read == earlier.last_read
}

spec fn Worker.has_only_delivered(self, earlier: Worker) -> Bool {
  @only_queues_differ(earlier) and every side: Side {
    every item: Item { @queued(side, item) == earlier.queued(side, item) }
  }
}

spec fn have_same_changes(queues: [Queues], earlier: [Queues], except: Int) -> Bool {
  queues.size == earlier.size and every index in 0..queues.size {
    index == except or queues[index].change_bytes() == earlier[index].change_bytes()
  }
}

// Only that shard's queue of reports differs.
spec fn differ_in_reports(queues: [Queues], earlier: [Queues], index: Int) -> Bool {
  0 <= index < queues.size
    and queues.size == earlier.size
    and queues
      == earlier.with_item_at(index, Queues { ..earlier[index], reports: queues[index].reports })
}
