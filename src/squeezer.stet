// Squeezes a strip of stacks, a row of frames at a time. It gives the same signatures as
// plain.stet.
part proofs/squeezer

import ./cuts { Cutter }
import ./cycles { Folder }
import ./finders { Finder, Hits }
import ./handlers
import ./lookup { Lookup }
import ./meaning
import ./overflows { append_overflow }
import ./reports { Frame, Signature, SpecSignature }
import ./retain_filter { RetainFilter }
import ./rows { Buffer, Mask, count_before, load, margin, mask_of, width }
import ./rules { Rules, RunSize }
import ./strips { Strip }

pub type Squeezer {
  lookup: Lookup,
  handlers: Finder?,
  overflow: RunSize?,
  folder: Folder,
  cutter: Cutter?,
}
  claim @lookup.follows(@folder.rules()) and @overflow == @folder.rules().overflow
  claim if @handlers is some(finder) {
    finder.finds(:handler, @folder.rules())
  } else {
    every frame: Frame { not @folder.rules().is_handler(frame) }
  }

  claim if @cutter is some(cutter) {
    cutter.follows(@folder.rules())
  } else {
    @folder.rules().depth is none
  }

pub spec fn Squeezer.rules(self) -> Rules { @folder.rules() }

pub fn Squeezer.new(rules: Rules) -> Squeezer {
  claim result.rules() == rules

  Squeezer {
    lookup: Lookup(rules),
    handlers: handlers.finder(rules),
    overflow: rules.overflow,
    folder: Folder(rules),
    cutter: Cutter.of(rules),
  }
}

// What a signature is made of. Only a folded one may be cut.
pub type Form =
  | folded
  | original  // The rules would have emptied the stack.
  | overflow

// The slots of a buffer that hold one stack's names, or its signature.
pub data Extent { start: Size, end: Size, form: Form = :folded }

pub inline fn Extent.is_overflow(self) -> Bool { @form is :overflow }

// Which frames of a row were kept, and where the first of those went.
type KeptRow { mask: Mask, start: Size }

// The signature of each report of a strip. The other fields are only here to be reused.
pub type Signatures {
  pub readonly frames: Buffer = Buffer {},
  pub readonly extents: List<Extent> = [],
  // Where each stack's names are, once the ignored ones have gone.
  name_extents: List<Extent> = [],
  names: List<Frame> = [],
  kept_rows: List<KeptRow> = [],
  suspects: List<u8> = [],  // A bit for each slot of `frames`, set if a repeat may end there.
  unfinished: List<Size> = [],
  handler_hits: Hits = Hits(),
  through_hits: Hits = Hits(),
  retained_hits: Hits = Hits(),
}

pub fn Signatures.new() -> Signatures { Signatures {} }

pub spec fn Signatures.signature_at(self, index: Int) -> SpecSignature {
  SpecSignature { frames: @frames_at(index), is_overflow: @extents.get(index)?.form == :overflow }
}

spec fn Signatures.frames_at(self, index: Int) -> [Frame] {
  extent = @extents.get(index) else return []
  @frames.slots.slice(extent.start, extent.end) else []
}

pub fn Signatures.get(self, index: Size) -> Signature {
  claim result.as_spec() == @signature_at(index)

  Signature { frames: copy @frames_of(index), is_overflow: @extents[index].is_overflow() }
}

pub inline fn Signatures.agrees_with(self, other: Signatures, index: Size) -> Bool {
  claim result == (@signature_at(index) == other.signature_at(index))

  @extents[index].is_overflow() == other.extents[index].is_overflow()
    and @frames_of(index) == other.frames_of(index)
}

inline fn Signatures.frames_of(self, index: Size) -> [Frame] {
  claim result == @frames_at(index)

  @frames.slots[@extents[index].start..@extents[index].end]
}

pub spec fn Signatures.names_at(self, index: Int) -> [Frame] {
  extent = @name_extents.get(index) else return []
  @frames.slots.slice(extent.start, extent.end) else []
}

// Whether the stack had the name, even if its signature hasn't.
pub inline fn Signatures.had(self, index: Size, name: Frame) -> Bool {
  claim if @is_valid() { result == @names_at(index).has(name) }

  rows.has(@frames.slots, @name_extents[index].start, @name_extents[index].end, name)
}

pub spec fn Signatures.is_valid(self) -> Bool {
  are_inside(@extents, @frames) and are_inside(@name_extents, @frames)
}

pub fn Squeezer.squeeze(self, strip: Strip, edit out: Signatures) {
  proved require strip.is_valid()

  // Each report gets the signature that the plain squeezer gives it, whatever `out` held before.
  claim out.is_valid() and out.extents.size == strip.reports.size
  claim every index in 0..strip.reports.size {
    out.signature_at(index) == meaning.signature(strip.stack_at(index), @rules())
  }

  claim every index in 0..strip.reports.size {
    out.names_at(index) == meaning.names_in(strip.stack_at(index), @rules())
  }

  out.remove_ignored(strip, self)
  out.name_extents.clear()
  out.name_extents.extend(out.extents)
  if @handlers is some(finder) { out.drop_handlers(finder, @folder.retained) }
  prove every index in 0..strip.reports.size {
    out.frames_at(index) == meaning.names_left(strip.stack_at(index), @rules())
  } by {
    meaning.names_past_handlers(strip.stack_at(index), @rules())
    if @handlers is none { meaning.past_last_handler(out.frames_at(index), 0, @rules()) }
  }

  spec named = out
  cycles.find_suspects(out.frames, edit out.suspects)

  // Most signatures are finished by now. The others are written again, after them.
  count = list_unfinished(out.extents, out.suspects, edit out.unfinished)
  spec listed = out.unfinished[..count]
  prove every index, extent in out.extents {
    listed.has(index) or out.draft_at(index) == uncut(strip.stack_at(index), @rules())
  } by {
    cycles.no_suspect_means_folded(
      out.suspects,
      out.frames.slots,
      out.frames.end,
      extent.start,
      extent.end,
      @rules(),
    )
    meaning.overflow_has_repeat(out.frames_at(index), @rules())
  }

  for at in 0..count {
    invariant out.name_extents == named.name_extents and out.frames.extends(named.frames)
    invariant every i in at..count {
      out.draft_at(listed[i]).frames == meaning.names_left(strip.stack_at(listed[i]), @rules())
    }

    invariant every index in 0..out.extents.size {
      listed[at..].has(index) or out.draft_at(index) == uncut(strip.stack_at(index), @rules())
    }

    @finish(strip, out.unfinished[at], edit out)
  }

  if @cutter is some(cutter) { out.cut(cutter, proof_only(@rules())) }
  prove every index in 0..strip.reports.size {
    out.signature_at(index) == meaning.signature(strip.stack_at(index), @rules())
  } by {
    cut_completes(strip.stack_at(index), @rules())
  }
}

simd fn Signatures.drop_handlers(edit self, finder: Finder, filter: RetainFilter) {
  proved require @is_valid() and finder.finds(:handler, filter.rules)
  claim @is_valid() and @extents.size == old @extents.size
  claim @name_extents == old @name_extents and @frames.extends(old @frames)
  claim every index, extent in @extents {
    extent.form is :folded
      and @frames_at(index) == meaning.past_handlers((old self).frames_at(index), filter.rules)
  }

  finder.find(@frames, edit @handler_hits, proof_only(filter.rules))
  spec given = self
  for index in 0..@extents.size {
    invariant @is_valid() and @extents.size == given.extents.size and @frames.extends(given.frames)
    invariant every i in 0..index {
      @extents[i].form is :folded
        and @frames_at(i) == meaning.past_handlers(given.frames_at(i), filter.rules)
    }

    extent = @extents[index]
    (start, end) = handlers.drop(edit @frames, @handler_hits, extent.start, extent.end, filter)
    @extents[index] = Extent { start, end }
  }
}

simd fn Signatures.cut(edit self, cutter: Cutter, rules: ProofOnly<Rules>) {
  proved require @is_valid() and cutter.follows(rules)
  claim @is_valid() and @extents.size == old @extents.size
  claim @name_extents == old @name_extents and @frames.extends(old @frames)
  claim every index in 0..@extents.size {
    @signature_at(index) == (old self).draft_at(index).cut(rules)
  }

  cutter.through.find(@frames, edit @through_hits, rules)
  cutter.retained.find(@frames, edit @retained_hits, rules)
  spec given = self
  for index in 0..@extents.size {
    invariant @is_valid() and @extents.size == given.extents.size and @frames.extends(given.frames)
    invariant every i in 0..index { @signature_at(i) == given.draft_at(i).cut(rules) }

    extent = @extents[index]
    if extent.form is not :folded { continue }
    (start, end) =
      cutter.cut(edit @frames, @through_hits, @retained_hits, extent.start, extent.end, rules)
    @extents[index] = Extent { start, end }
  }
}

// Replaces a stack's names with its signature, as that is before any cut.
inline fn Squeezer.finish(self, strip: Strip, index: Size, edit out: Signatures) {
  proved require out.is_valid()
  proved require out.frames_at(index) == meaning.names_left(strip.stack_at(index), @rules())
  claim out.is_valid()
    and out.extents.size == old out.extents.size
    and out.unfinished == old out.unfinished
  claim out.name_extents == old out.name_extents and out.frames.extends(old out.frames)
  claim out.draft_at(index) == uncut(strip.stack_at(index), @rules())
  claim every other in 0..out.extents.size {
    other == index or out.draft_at(other) == (old out).draft_at(other)
  }

  extent = out.extents[index]
  start = out.frames.end
  form: Form = if extent.start == extent.end {
    out.frames.extend(strip.stack(index))
    :original
  } else if @overflow is some(size)
      and extent.end - extent.start >= size
      and append_overflow(edit out.frames, extent.start, extent.end, size, @folder) {
    :overflow
  } else {
    @folder.append_folded(edit out.frames, extent.start, extent.end)
    :folded
  }

  out.extents[index] = Extent { start, end: out.frames.end, form }
}

// Sets each signature to the names of the stack's frames that aren't ignored.
fn Signatures.remove_ignored(edit self, strip: Strip, squeezer: Squeezer) {
  proved require strip.is_valid()
  claim @extents.size == strip.reports.size and are_inside(@extents, @frames)
  claim every extent in @extents { extent.form is :folded }
  claim every index, extent in @extents {
    @frames.slots[extent.start..extent.end]
      == meaning.names_in(strip.stack_at(index), squeezer.rules())
  }

  lookup = squeezer.lookup
  whole_rows = strip.frames.slots[margin..(strip.frames.end + 1).round_up(width)]
  @frames.clear()
  @frames.make_room(whole_rows.size)
  @extents.grow_to(strip.reports.size, Extent { start: 0, end: 0 })
  @extents.truncate(strip.reports.size)
  ignored_name = lookup.ignored_name else {
    lookup.renamer.rename(whole_rows, edit @frames.slots[margin..margin + whole_rows.size])
    for index, report in strip.reports {
      invariant @frames.end == strip.start_of(index) and @extents.size == strip.reports.size
      invariant every i in 0..index {
        @extents[i].start == strip.start_of(i)
          and @extents[i].end == strip.reports[i].end
          and @extents[i].form is :folded
      }

      @extents[index] = Extent { start: @frames.end, end: report.end }
      @frames.end = report.end
    }

    prove every index, extent in @extents {
      @frames.slots[extent.start..extent.end]
        == meaning.names_in(strip.stack_at(index), squeezer.rules())
    } by {
      all_renamed(strip.stack_at(index), @frames.slots[extent.start..extent.end], squeezer)
    }

    return
  }

  @names.grow_to(whole_rows.size, 0)
  @kept_rows.grow_to(whole_rows.size / width, KeptRow { mask: 0, start: 0 })
  lookup.renamer.rename(whole_rows, edit @names[..whole_rows.size])
  spec names = @names[..whole_rows.size]
  compact(@names[..whole_rows.size], ignored_name, edit @frames.slots, edit @kept_rows)
  @frames.end = find_extents(strip, @kept_rows, edit @extents)

  prove every index, extent in @extents {
    margin <= extent.start <= extent.end <= @frames.end
      and @frames.slots[extent.start..extent.end]
        == meaning.names_in(strip.stack_at(index), squeezer.rules())
  } by {
    (from, to) = (strip.start_of(index) - margin, strip.reports[index].end - margin)
    compacted_stack(whole_rows, names, ignored_name, @frames.slots, @kept_rows, squeezer, from, to)
  }
}

simd fn compact(names: [Frame], ignored_name: Frame, edit slots: [Frame], edit kept: [KeptRow]) {
  proved require names.size % width == 0
  claim is_compacted(names, ignored_name, slots, kept, names.size)

  var end: Size = margin
  for index in 0..names.size / width {
    invariant end == slot_for(names, ignored_name, index * width)
    invariant is_compacted(names, ignored_name, slots, kept, index * width)

    row = load(names, index * width)
    mask = mask_of(k => row[k] != ignored_name)
    proof slots_by_mask(names, ignored_name, index * width, mask)
    proof slots_rise(names, ignored_name, index * width)
    rows.store_selected(edit slots, end, row, mask)
    kept[index] = KeptRow { mask, start: end }
    end += mask.count_ones()
  }
}

// Returns where the last extent ends.
simd fn find_extents(strip: Strip, kept_rows: [KeptRow], edit extents: [Extent]) -> Size {
  proved require extents.size == strip.reports.size
  claim result == start_by(strip, kept_rows, extents.size)
  claim every index, extent in extents {
    extent.start == start_by(strip, kept_rows, index)
      and extent.end == start_by(strip, kept_rows, index + 1)
      and extent.form is :folded
  }

  var start: Size = margin
  for index, report in strip.reports {
    invariant start == start_by(strip, kept_rows, index)

    position = report.end - margin
    row = kept_rows[position / width]
    end = row.start + count_before(row.mask, position % width)
    extents[index] = Extent { start, end }
    start = end
  }

  start
}

// Lists the stacks that were emptied or may have a cycle, and returns how many there are.
simd fn list_unfinished(extents: [Extent], suspects: [u8], edit unfinished: List<Size>) -> Size {
  claim result <= unfinished.size
    and lists_unfinished(unfinished[..result], extents, suspects, extents.size)

  unfinished.grow_to(extents.size, 0)
  var count: Size = 0
  for index, extent in extents {
    unfinished[count] = index
    count += Int(
      (extent.start == extent.end) | cycles.has_suspect(suspects, extent.start, extent.end)
    )
  }

  count
}
