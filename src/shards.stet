// The groups are divided among a few shards by their hashes, so that each core can be adding
// reports to a different one.
import ./groups { GroupId, Groups }
import ./lines { Lines, Place }
import ./queues { Queue }

// An example other than a group's first report.
pub data LaterExample { group: GroupId, place: Place }

pub unique type Shard {
  max_examples: Size,
  pub readonly groups: Groups = Groups(),

  // These may also hold reports that turned out not to be among their group's first few.
  pub readonly later_examples: List<LaterExample> = [],
  pub readonly lines: Lines = Lines(),

  likely: List<u32> = [],  // This is only here to be reused.
}

pub fn Shard.new(max_examples: Size) -> Shard { Shard { max_examples } }

pub simd fn Shard.add(edit self, queue: Queue) {
  @groups.prefetch(queue, edit @likely)
  for index, entry in queue.entries {
    id = @groups.find_or_insert(queue, entry)
    first = @groups.all[id].members.first
    if not @groups.all[id].members.add(entry.place, @max_examples) { continue }

    // This report either follows the group's first, or has just taken its place.
    if first != entry.place and @max_examples > 1 {
      @later_examples.push(LaterExample { group: id, place: max(first, entry.place) })
    }

    if not queue.lines.is_empty() { @lines.add(entry.place, queue.lines.text(index)) }
  }
}

// Returns the places of the first few reports of each of these groups.
pub fn Shard.examples_of(self, ids: [GroupId]) -> Map<GroupId, List<Place>> {
  var examples = Map<GroupId, List<Place>>()
  for id in ids { examples[id] = [@groups.all[id].members.first] }
  for later in @later_examples {
    if edit examples.get(later.group) is some(places) { places.push(later.place) }
  }

  for _, edit places in examples {
    places.sort()
    places.truncate(@max_examples)
  }

  examples
}
