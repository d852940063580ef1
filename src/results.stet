// Picks what to show from a finished count. Each pass over the groups runs on all cores.
import parallel
import ./flows { Address, Flow, Side }
import ./input { Tally }
import ./listing { Example, Part, Parts }
import ./ranking { Entrant, Leaders, Ranker, Standing }
import ./shards { Shard }

// A flow, and the shard that has it.
pub data FlowAddress { shard: u8, flow: Flow }

pub inline fn FlowAddress.group(self, side: Side) -> Address {
  if side is :before { Address { shard: @shard, id: @flow.source } } else { @flow.target.address() }
}

pub inline fn standing_of(shards: [Shard], side: Side, group: Address) -> Standing {
  shards[group.shard].groups_of(side).all[group.id].members.standing()
}

pub fn largest_groups(tally: Tally, top: Size) -> Parts {
  shards = tally.shards
  by_shard = parallel.filled_by(shards.size, shard => {
    var leaders = Leaders<FlowAddress>.new(top), count = 0
    shards[shard].for_each_flow((flow, members) => {
      leaders.offer(members.standing(), FlowAddress { shard: u8(shard), flow })
      count += members.count
    })

    (leaders, count)
  })

  var leaders = Leaders<FlowAddress>.new(top), count = 0
  for (part, part_count) in take by_shard {
    leaders.absorb(part)
    count += part_count
  }

  part_count = leaders.offered
  largest = leaders.finish()
  ranks = Map.of_pairs(List.filled_by(largest.size, at => (largest[at].standing, at + 1)))
  Parts { count, part_count, shown: parts(tally, :before, largest, ranks) }
}

// Returns the ranks of these groups, by their standings.
pub fn ranks_of(shards: [Shard], side: Side, groups: [Address]) -> Map<Standing, Int> {
  if groups.is_empty() { return Map() }

  var ranker = Ranker(groups.map(group => standing_of(shards, side, group)))
  by_shard = parallel.map(shards, shard => {
    var part = copy ranker
    for group in shard.groups_of(side).all { part.count(group.members.standing()) }
    part
  })

  for part in by_shard { ranker.absorb(part) }
  ranker.ranks()
}

pub fn shown_group(
  tally: Tally,
  side: Side,
  group: Address,
  ranks: Map<Standing, Int>,
) -> listing.Group {
  groups = tally.shards[group.shard].groups_of(side)
  standing = groups.all[group.id].members.standing()
  listing.Group {
    rank: ranks.get(standing) else panic("every group that's shown has been ranked"),
    count: standing.count,
    signature: groups.signature(group.id, place => tally.job.recall(side, place)),
  }
}

// Shows each flow as a part of its group on this side.
pub fn parts(
  tally: Tally,
  side: Side,
  flows: [Entrant<FlowAddress>],
  ranks: Map<Standing, Int>,
) -> List<Part> {
  var examples = examples_of(tally, flows.map(flow => flow.item))
  List.filled_by(flows.size, at => Part {
    group: shown_group(tally, side, flows[at].item.group(side), ranks),
    count: flows[at].standing.count,
    examples: examples[at].take(),
  })
}

// Returns the first few reports of each of these flows.
fn examples_of(tally: Tally, wanted: [FlowAddress]) -> List<List<Example>> {
  if wanted.is_empty() { return [] }

  shards = tally.shards
  by_shard = parallel.filled_by(shards.size, shard => {
    flows = wanted.filter(each => each.shard == shard).map(each => each.flow)
    shards[shard].examples_of(flows)
  })

  places = wanted.map(each => by_shard[each.shard].get(each.flow) else panic("it was asked for"))
  var examples = tally.examples(places.flatten())
  places.map(some_places => some_places.map(place => {
    examples.swap_remove(place) else panic("a report is in one flow")
  }))
}
