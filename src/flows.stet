// A *flow* is all the reports that go from one group under the old rules to one under the new. When
// there are no new rules, each group is one flow that goes nowhere.

// Which rules a group is under.
pub type Side = before | after

// Numbers the groups of one table.
pub type GroupId = u32

// Names a group among those of all the shards.
pub data Address { shard: u8, id: GroupId }

pub type Kind =
  | nowhere  // There are no new rules.
  | kept     // The new signature is the same as the old.
  | changed  // It's another.
  | several  // The group splits, and each of its flows has a target of its own.

// The group that some reports are in under the new rules. It holds an Address's fields, and not an
// Address, so that it fits in eight bytes.
pub data Target { kind: Kind = :nowhere, shard: u8 = 0, id: GroupId = 0 }

pub inline fn Target.address(self) -> Address { Address { shard: @shard, id: @id } }

// `source` is in the shard that has the flow.
pub data Flow { source: GroupId, target: Target }
