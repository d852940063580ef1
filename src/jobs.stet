// What every core needs to know in order to count reports.
import cores
import ./common_rules { Common }
import ./files { ReportFile }
import ./flows { Side }
import ./lines { Place }
import ./queues { Hasher }
import ./reports { BadLine, Frame, Signature }
import ./rules { Rules }
import ./scanner
import ./squeezer { Signatures, Squeezer }
import ./strips { Cursor, Strip }

// Squeezes by what both of a preview's sets of rules have in common.
pub data CommonSqueezer { squeezer: Squeezer, stand_in: Frame? }

pub type Squeezers {
  pub readonly before: Squeezer,
  pub readonly after: Squeezer?,  // A preview has one.
  pub readonly common: CommonSqueezer?,
}
  claim if @common is some(shared) {
    @after is some(new_squeezer)
      and Common { rules: shared.squeezer.rules(), stand_in: shared.stand_in }.is_shared_by(
        @before.rules(),
        new_squeezer.rules(),
      )
  }

pub fn Squeezers.new(old_rules: Rules, new_rules: Rules?) -> Squeezers {
  claim result.rules(:before) == old_rules and result.rules(:after) == new_rules

  other = new_rules else return Squeezers { before: Squeezer(old_rules), after: none, common: none }
  Squeezers {
    before: Squeezer(old_rules),
    after: Squeezer(other),
    common: common_rules.common(old_rules, other)
      .map(each => CommonSqueezer { squeezer: Squeezer(each.rules), stand_in: each.stand_in }),
  }
}

pub spec fn Squeezers.rules(self, side: Side) -> Rules? {
  if side is :before { return @before.rules() }
  if @after is some(squeezer) { squeezer.rules() } else { none }
}

pub data Settings {
  squeezers: Squeezers,
  hasher: Hasher,
  max_examples: Size,
  shard_count: Int where 1 <= it <= 256,
  queue_size: Size = 512,           // A queue waits for this many reports.
  max_queue_bytes: Size = 2 << 20,  // A worker with a larger queue waits to empty it.
  trial_groups: Size = 1024,        // A table stores at least this many signatures.
}

pub fn Settings.new(old_rules: Rules, new_rules: Rules?, max_examples: Size) -> Settings {
  claim result.squeezers.rules(:before) == old_rules and result.squeezers.rules(:after) == new_rules

  Settings {
    squeezers: Squeezers(old_rules, new_rules),
    hasher: Hasher(u64(Random.below(Int.max_value()))),
    max_examples,
    shard_count: min(2 * cores.count(), 256),
  }
}

// `file` is none if the input is a stream, which can't be read again.
pub data Job { settings: Settings, file: ReportFile? }

// Works out a report's signature again, from its line. The file may have been rewritten, so it
// fails unless `is_its_hash` says that the report was counted with this signature's hash.
pub fn Job.recall(self, side: Side, place: Place, is_its_hash: fn(u32) -> Bool) -> Signature {
  file = @file else panic("the signatures of a stream are all stored")
  var text = List<u8>()
  size = file.read_lines(place, place + 1, edit text)
  @squeeze_again(side, text[..size + scanner.padding], is_its_hash)
}

// Fails likewise unless an example is what it was counted as.
pub fn Job.check_example(self, side: Side, line: [u8], is_its_hash: fn(u32) -> Bool) {
  var text = concat([line, "\n"])
  text.grow_by(scanner.padding, 0)
  _ = @squeeze_again(side, text, is_its_hash)
}

fn Job.squeeze_again(self, side: Side, text: [u8], is_its_hash: fn(u32) -> Bool) -> Signature {
  var cursor = Cursor {}, strip = Strip {}, signatures = Signatures()
  scanner.read_strip(text, edit cursor, edit strip) catch BadLine(_) {}
  if side is :after and @settings.squeezers.after is some(new_squeezer) {
    new_squeezer.squeeze(strip, edit signatures)
  } else {
    @settings.squeezers.before.squeeze(strip, edit signatures)
  }

  if signatures.extents.first() is some(extent) {
    hash = @settings.hasher.hash(
      signatures.frames.slots,
      extent.start,
      extent.end - extent.start,
      extent.is_overflow(),
    )
    if is_its_hash(hash) { return signatures.get(0) }
  }

  file = @file else panic("a report of a stream is kept as it was counted")
  fail file.file.error(:changed)
}
