// The groups are divided among a few shards by their hashes, so that each core can be adding
// reports to a different one.
part proofs/shards

import ./examples { Examples }
import ./flows { Flow, GroupId, Side, Target }
import ./groups { Groups, Members }
import ./jobs { Job }
import ./lines { Place }
import ./queues { Entry, Item, Queue }
import ./reports { Signature, SpecSignature }

pub unique type Shard {
  pub readonly index: u8,
  pub readonly groups: Groups,
  pub readonly new_groups: Groups,

  targets: List<Target> = [],  // In a preview, there's one for each of `groups`.

  // Most groups are one flow. These are the flows of the others.
  split_flows: Map<Flow, Members> = Map(),

  pub readonly examples: Examples,

  known: List<GroupId?> = [],  // This is only here to be reused.
}
  claim @targets.size <= @groups.all.size
  claim every flow, _ in @split_flows { is_split(@targets, flow.source) }

  // The parts of a group that splits add up to it.
  claim every id in 0..@targets.size {
    if is_split(@targets, id) {
      split_count(@split_flows, id) == @groups.all[id].members.count
    }
  }

spec fn count_with(items: [Item], signature: SpecSignature) -> Int {
  items.count(item => item.signature == signature)
}

// Each of these reports has been counted once more than in `earlier`, in the group for its
// signature.
pub spec fn has_counted(groups: Groups, earlier: Groups, items: [Item]) -> Bool {
  groups.extends(earlier)
    and groups.report_count() == earlier.report_count() + items.size
    and every signature: SpecSignature {
      if groups.is_faithful {
        groups.count_with(signature) == earlier.count_with(signature) + count_with(items, signature)
      }
    }
}

pub fn Shard.new(index: u8, job: Job) -> Shard {
  claim result.groups.all.is_empty() and result.new_groups.all.is_empty()

  groups = Groups(if job.file is none { none } else { job.settings.trial_groups })
  Shard { index, groups, new_groups: groups, examples: Examples(job.settings.max_examples) }
}

pub inline fn Shard.groups_of(self, side: Side) -> read Groups {
  if side is :before { @groups } else { @new_groups }
}

// A table only recalls a group that has the same hash as the entry that it's looking for.
fn recall(job: Job, side: Side, place: Place, entry: Entry) -> Signature {
  job.recall(side, place, hash => hash == entry.hash)
}

// Counts reports by their new signatures, and sets each one's target.
pub simd fn Shard.add_arrivals(edit self, edit queue: Queue, job: Job) {
  spec given = (old queue).items()
  claim queue.items().map(item => item.untargeted()) == given.map(item => item.untargeted())
  claim identical(@groups, old @groups)
  claim if succeeds { has_counted(@new_groups, old @new_groups, given) }
  claim if succeeds {
    every item in queue.items() { @is_target_of(item) }
  }

  var known = @known.take()
  @new_groups.find_known(queue, edit known)
  for index in 0..queue.entries.size {
    invariant queue.entries.size == given.size
      and every i, item in queue.items() { item.untargeted() == given[i].untargeted() }
    invariant has_counted(@new_groups, old @new_groups, given[..index])
    invariant every i in 0..index { @is_target_of(queue.items()[i]) }

    entry = queue.entries[index]
    prove entry.item(queue.frames.slots) == queue.items()[index]
    id = @new_groups.find_or_insert(
      known[index],
      queue,
      entry,
      at => recall(job, :after, at, entry),
    )
    _ = @new_groups.add_member(id, entry.place, 0)
    queue.set_target(index, Target { kind: :changed, shard: @index, id })
  }

  @known = known
}

spec fn Shard.is_target_of(self, item: Item) -> Bool {
  item.target.kind is :changed
    and item.target.shard == @index
    and @new_groups.is_for(item.target.id, item.signature)
}

// Counts reports by their signatures under the rules in use, and by their targets. Those whose
// signatures change have been through `add_arrivals`. The target of one that keeps its signature
// only has a kind, and `finish` counts it there.
pub simd fn Shard.add(edit self, queue: Queue, job: Job) {
  claim if succeeds {
    has_counted(@groups, old @groups, queue.items()) and @new_groups.counts_as(old @new_groups)
  }

  var known = @known.take()
  @groups.find_known(queue, edit known)
  if not @targets.is_empty() {
    for id in known { @targets.prefetch(id else 0) }
  }

  for index, entry in queue.entries {
    invariant has_counted(@groups, old @groups, queue.items()[..index])

    prove entry.item(queue.frames.slots) == queue.items()[index]
    id = @groups.find_or_insert(known[index], queue, entry, at => recall(job, :before, at, entry))
    @add_to_group(id, queue, index, job)
  }

  @known = known
}

inline fn Shard.add_to_group(edit self, id: GroupId, queue: Queue, index: Size, job: Job) {
  proved require id < @groups.all.size
  claim if succeeds {
    @groups.has_added(old @groups, id, 1) and @new_groups.counts_as(old @new_groups)
  }

  // The report goes the way that its target says. Only the flow that goes that way gains one.
  claim every source: GroupId {
    every way: Target {
      if succeeds
          and queue.entries.get(index) is some(entry)
          and (id < old @targets.size or (old @groups).all[id].members.count == 0) {
        @count_going(source, way)
          == (old self).count_going(source, way)
            + Int(source == id and is_same_flow(entry.target, way))
      }
    }
  }

  entry = queue.entries[index]
  if entry.target.kind is not :nowhere and id == @targets.size {
    @targets.push(@full_target(queue, entry, job))
  }

  earlier = @groups.all[id].members
  target = target_of(@targets, id)
  if not is_same_flow(target, entry.target) {
    @add_to_split(id, queue, index, job)
  } else if @groups.add_member(id, entry.place, @examples.few) {
    @keep_example(Flow { source: id, target }, earlier, queue, index)
  }
}

inline fn target_of(targets: [Target], id: GroupId) -> Target {
  if targets.is_empty() { Target {} } else { targets[id] }
}

inline fn is_same_flow(known: Target, next: Target) -> Bool {
  known.kind == next.kind and (next.kind is not :changed or known == next)
}

// Adds a report to a group that has another flow than the report's.
fn Shard.add_to_split(edit self, id: GroupId, queue: Queue, index: Size, job: Job) {
  claim if succeeds {
    @groups.has_added(old @groups, id, 1) and @new_groups.counts_as(old @new_groups)
  }

  claim every source: GroupId {
    every way: Target {
      if succeeds and queue.entries.get(index) is some(entry) {
        @count_going(source, way)
          == (old self).count_going(source, way)
            + Int(source == id and is_same_flow(entry.target, way))
      }
    }
  }

  entry = queue.entries[index]
  flow = Flow { source: id, target: @full_target(queue, entry, job) }
  if @targets[id].kind is not :several {
    proof no_split_flows(@split_flows, id)
    @split_flows[Flow { source: id, target: @targets[id] }] = @groups.all[id].members
    @targets[id] = Target { kind: :several }
  }

  _ = @groups.add_member(id, entry.place, 0)
  edit members = @split_flows.get_or_insert(flow, Members(entry.place))
  earlier = members
  if members.add(entry.place, @examples.few) { @keep_example(flow, earlier, queue, index) }
}

// The same signature has the same hash, so a report that keeps it stays in this shard.
fn Shard.full_target(edit self, queue: Queue, entry: Entry, job: Job) -> Target {
  claim identical(self, Shard { ..old self, new_groups: @new_groups })
    and @new_groups.counts_as(old @new_groups)
  claim if succeeds {
    if entry.target.kind is :kept {
      result.kind is :kept
        and result.shard == @index
        and @new_groups.is_for(result.id, entry.item(queue.frames.slots).signature)
    } else {
      result == entry.target
    }
  }

  if entry.target.kind is not :kept { return entry.target }
  id = @new_groups.find_or_insert(none, queue, entry, at => recall(job, :after, at, entry))
  Target { kind: :kept, shard: @index, id }
}

inline fn Shard.keep_example(edit self, flow: Flow, earlier: Members, queue: Queue, index: Size) {
  text: [u8]? = if queue.lines.is_empty() { none } else { queue.lines.text(index) }
  @examples.add(flow, earlier, queue.entries[index].place, text)
}

// Call this after the last report. It counts those that kept their signatures in their new groups.
pub fn Shard.finish(edit self) {
  claim identical(@groups, old @groups)

  if @targets.is_empty() { return }

  var new_groups = replace(edit @new_groups, Groups(none))
  @for_each_flow((flow, members) => {
    if flow.target.kind is :kept { new_groups.add_members(flow.target.id, members) }
  })

  @new_groups = new_groups
}

pub inline fn Shard.for_each_flow(self, visit: fn(Flow, Members)) {
  for id, group in @groups.all {
    target = target_of(@targets, u32(id))
    if target.kind is not :several { visit(Flow { source: u32(id), target }, group.members) }
  }

  for flow, members in @split_flows { visit(flow, members) }
}

// Returns the places of the first few reports of each of these flows.
pub fn Shard.examples_of(self, flows: [Flow]) -> Map<Flow, List<Place>> {
  @examples.places(flows.map(flow => {
    (flow, (@split_flows.get(flow) else @groups.all[flow.source].members).first)
  }))
}
