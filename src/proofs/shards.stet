// How many reports a shard's flows have.
part of shards

spec fn is_split(targets: [Target], id: Int) -> Bool { targets.get(id)?.kind == :several }

spec fn split_count(split_flows: Map<Flow, Members>, source: Int) -> Int {
  split_flows.entry_list()
    .sum(entry => if entry.key.source == source { entry.value.count } else { 0 })
}

spec fn split_count_going(split_flows: Map<Flow, Members>, source: Int, way: Target) -> Int {
  split_flows.entry_list().sum(entry => {
    if entry.key.source == source and is_same_flow(entry.key.target, way) {
      entry.value.count
    } else {
      0
    }
  })
}

// The reports of a group that keep their signature, or that go to one new group.
spec fn Shard.count_going(self, source: Int, way: Target) -> Int {
  group = @groups.all.get(source) else return 0
  target = @targets.get(source) else Target {}
  if target.kind is :several { return split_count_going(@split_flows, source, way) }
  if is_same_flow(target, way) { group.members.count } else { 0 }
}

proof fn no_split_flows(split_flows: Map<Flow, Members>, source: Int) {
  require every flow, _ in split_flows { flow.source != source }
  claim split_count(split_flows, source) == 0
  claim every way: Target { split_count_going(split_flows, source, way) == 0 }
}
