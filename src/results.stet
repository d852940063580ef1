// Picks what to show from a finished count. Each pass over the groups runs on all cores.
import cores
import parallel
import ./flows { Address, Flow, Side }
import ./input { Tally }
import ./listing { Example, Part, Parts }
import ./ranking { Entrant, Leaders, Ranker, Standing }
import ./shards { Shard }

const groups_per_task = 1024

fn task_starts(group_count: Size) -> List<Int> {
  List.filled_by(group_count.ceil_div(groups_per_task), task => task * groups_per_task)
}

// A flow, and the shard that has it.
pub data FlowAddress { shard: u8, flow: Flow }

pub inline fn FlowAddress.group(self, side: Side) -> Address {
  if side is :before { Address { shard: @shard, id: @flow.source } } else { @flow.target.address() }
}

pub inline fn standing_of(shards: [Shard], side: Side, group: Address) -> Standing {
  shards[group.shard].groups_of(side).all[group.id].members.standing()
}

pub fn largest_groups(tally: Tally, top: Size) -> Parts {
  claim if succeeds { result.count == tally.report_count }

  shards = tally.shards
  leaders = ranking.gather<Standing, FlowAddress>(shards.size, top, (shard, edit in_shard) => {
    shards[shard].for_each_flow((flow, members) => {
      in_shard.offer(members.standing(), FlowAddress { shard, flow })
    })
  })

  tally.check_total(leaders.total)
  (count, part_count) = (leaders.total, leaders.offered)
  largest = leaders.finish()
  ranks = List.filled_by(largest.size, at => at + 1)
  Parts { count, part_count, shown: parts(tally, :before, largest, ranks) }
}

pub fn ranks_of(shards: [Shard], side: Side, groups: [Address]) -> List<Int> {
  if groups.is_empty() { return [] }

  standings = groups.map(group => standing_of(shards, side, group))
  var ranker = Ranker(copy standings)
  by_shard = parallel.map(shards, shard => {
    var part = copy ranker
    for group in shard.groups_of(side).all { part.count(group.members.standing()) }
    part
  })

  for part in by_shard { ranker.absorb(part) }
  ranks = ranker.ranks()
  standings.map(standing => ranks.get(standing) else panic("it was asked for"))
}

// A signature may have to be recalled from the file, so a long list is shared among the cores.
pub fn shown_groups(
  tally: Tally,
  side: Side,
  addresses: [Address],
  ranks: [Int],
) -> List<listing.Group> {
  by_task = cores.map(task_starts(addresses.size), first => {
    List.filled_by(min(groups_per_task, addresses.size - first), offset => {
      address = addresses[first + offset]
      groups = tally.shards[address.shard].groups_of(side)
      listing.Group {
        rank: ranks[first + offset],
        count: groups.all[address.id].members.count,
        signature: groups.signature(address.id, place => {
          tally.job.recall(side, place, hash => groups.has_hash(address.id, hash))
        }),
      }
    })
  })

  var shown = List<listing.Group>()
  for some_groups in take by_task { shown.append(some_groups) }
  shown
}

// Shows each flow as a part of its group on this side.
pub fn parts(
  tally: Tally,
  side: Side,
  flows: [Entrant<Standing, FlowAddress>],
  ranks: [Int],
) -> List<Part> {
  var examples = examples_of(tally, flows.map(flow => flow.item)), shown = List<Part>()
  check_examples(tally, flows, examples)
  groups = shown_groups(tally, side, flows.map(flow => flow.item.group(side)), ranks)
  for at, group in take groups {
    shown.push(Part { group, count: flows[at].standing.count, examples: examples[at].take() })
  }

  shown
}

// Returns the first few reports of each of these flows.
fn examples_of(tally: Tally, wanted: [FlowAddress]) -> List<List<Example>> {
  if wanted.is_empty() or tally.job.settings.max_examples == 0 { return wanted.map(_ => []) }

  shards = tally.shards
  by_shard = parallel.filled_by(shards.size, shard => {
    flows = wanted.filter(each => each.shard == shard).map(each => each.flow)
    shards[shard].examples_of(flows)
  })

  places = wanted.map(each => by_shard[each.shard].get(each.flow) else panic("it was asked for"))
  var examples = tally.examples(places.flatten())
  places.map(some_places => some_places.map(place => {
    examples.swap_remove(place) else panic("a report is in one flow")
  }))
}

// Each example has to belong to its flow's group, under both sets of rules if there are two.
fn check_examples(
  tally: Tally,
  flows: [Entrant<Standing, FlowAddress>],
  examples: [List<Example>],
) {
  _ = cores.map(task_starts(flows.size), first => {
    for at in first..min(first + groups_per_task, flows.size) {
      flow = flows[at].item
      check_members(tally, :before, flow.group(:before), examples[at])
      if flow.flow.target.kind is not :nowhere {
        check_members(tally, :after, flow.group(:after), examples[at])
      }
    }
  })
}

fn check_members(tally: Tally, side: Side, group: Address, examples: [Example]) {
  groups = tally.shards[group.shard].groups_of(side)
  for example in examples {
    tally.job.check_example(side, example.text, hash => groups.has_hash(group.id, hash))
  }
}
