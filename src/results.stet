// Lists the largest groups of a finished count.
import parallel
import ./groups { GroupId }
import ./input { Tally }
import ./listing { Example, Part, Parts }
import ./ranking { Leaders }

// Names a group among those of all the shards.
pub data Address { shard: u8, id: GroupId }

pub fn largest_groups(tally: Tally, top: Size) -> Parts {
  shards = tally.shards
  by_shard = parallel.filled_by(shards.size, shard => {
    var leaders = Leaders<Address>.new(top), count = 0
    for id, group in shards[shard].groups.all {
      leaders.offer(group.members.standing(), Address { shard: u8(shard), id: u32(id) })
      count += group.members.count
    }

    (leaders, count)
  })

  var leaders = Leaders<Address>.new(top), count = 0
  for (part, part_count) in take by_shard {
    leaders.absorb(part)
    count += part_count
  }

  part_count = leaders.offered
  largest = leaders.finish()
  var examples = examples_of(tally, largest.map(leader => leader.item))
  shown = List.filled_by(largest.size, at => {
    Address { shard, id } = largest[at].item
    size = largest[at].standing.count
    group = listing.Group {
      rank: at + 1,
      count: size,
      signature: shards[shard].groups.signature(id),
    }

    Part { group, count: size, examples: examples[at].take() }
  })

  Parts { count, part_count, shown }
}

// Returns the first few reports of each of these groups.
fn examples_of(tally: Tally, wanted: [Address]) -> List<List<Example>> {
  shards = tally.shards
  places_by_shard = parallel.filled_by(shards.size, shard => {
    shards[shard].examples_of(wanted.filter(each => each.shard == shard).map(each => each.id))
  })

  places =
    wanted.map(each => places_by_shard[each.shard].get(each.id) else panic("it was asked for"))
  var examples = tally.examples(places.flatten())
  places.map(some_places => some_places.map(place => {
    examples.swap_remove(place) else panic("a report is in one group")
  }))
}
