// The name that each layout gives one frame.
part of lookup

// What all the layouts have to agree with.
spec fn name_by(starts: [Frame], effects: [Effect], frame: Frame) -> Frame {
  effect = effects.get(span_at(starts, frame)) else return frame
  if effect.keep == 0 { effect.alias } else { frame }
}

spec fn Layout.name_for(self, frame: Frame) -> Frame {
  match self {
    :unchanged => frame
    :direct(direct) => direct.name_for(frame)
    :hashed(table) => table.name_for(frame)
    :search(search) => name_by(search.starts, search.spans, frame)
  }
}

spec fn Direct.name_for(self, frame: Frame) -> Frame {
  if frame < @names.size - 1 { @names[frame] } else { @last_span.name(frame) }
}

spec fn start_of(starts: [Frame], at: Int) -> Int {
  if starts.get(at) is some(start) { start } else { 1 << 32 }
}

// They rename just the functions below `limit` that the effects do.
spec fn are_renamings(
  renamings: [Renaming],
  starts: [Frame],
  effects: [Effect],
  limit: Int,
) -> Bool {
  (every each in renamings {
    is_renamed(starts, effects, each.frame) and each.name == name_by(starts, effects, each.frame)
  })
    and every frame: Frame {
      if frame < limit and is_renamed(starts, effects, frame) {
        any each in renamings { each.frame == frame }
      }
    }
}

spec fn is_renamed(starts: [Frame], effects: [Effect], frame: Frame) -> Bool {
  effects.get(span_at(starts, frame)) is some(effect) and effect.keep == 0
}

spec fn span_before(starts: [Frame], bucket: Int) -> Int { span_at(starts, bucket * 65_536 - 1) }

// 0 or a power of two.
spec fn is_stride(stride: u32) -> Bool { stride & (stride -% 1) == 0 }

// A search from `first` that begins with this stride can get to `span`.
spec fn is_in_reach(first: Int, stride: Int, span: Int) -> Bool {
  first <= span < first + max(2 * stride, 1)
}

proof fn stride_halves(stride: u32) {
  require is_stride(stride)
  claim is_stride(stride / 2) and (stride == 1 or stride % 2 == 0)
}
