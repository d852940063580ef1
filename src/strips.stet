// A strip is the stacks of a few reports, end to end. Each step of the work runs over a whole
// strip, so that its loop doesn't stop and start at every stack.
import ./reports { Frame }
import ./rows { Buffer, margin }

// A strip ends once it has this many frames or reports, so that it stays in the fastest cache.
const max_frames = 2048
const max_reports = 128

// The start of a line in a text. `line` counts from 1.
pub data Cursor { at: Size = 0, line: Int = 1 }

// A report's frames end at `end`, and begin where those of the one before it end.
pub data Report { end: Size, cursor: Cursor }

pub data Strip { frames: Buffer = Buffer {}, reports: List<Report> = [] }

// The stacks lie end to end, and fill the frames.
pub spec fn Strip.is_valid(self) -> Bool {
  @start_of(@reports.size) == @frames.end
    and margin <= @frames.end <= @frames.slots.size
    and every index, report in @reports { margin <= @start_of(index) <= report.end <= @frames.end }
}

pub spec fn Strip.start_of(self, index: Int) -> Int { @reports.get(index - 1)?.end else margin }

pub spec fn Strip.stack_at(self, index: Int) -> [Frame] {
  report = @reports.get(index) else return []
  @frames.slots.slice(@start_of(index), report.end) else []
}

pub fn Strip.stack(self, index: Size) -> [Frame] {
  claim result == @stack_at(index)

  start = if index == 0 { margin } else { @reports[index - 1].end }
  @frames.slots[start..@reports[index].end]
}

pub fn Strip.clear(edit self) {
  claim @reports.is_empty() and if (old self).is_valid() { @is_valid() }

  @frames.clear()
  @reports.clear()
}

pub fn Strip.add(edit self, stack: [Frame], cursor: Cursor) {
  claim @reports == old @reports + [Report { end: @frames.end, cursor }]
  claim if (old self).is_valid() {
    @is_valid()
      and @stack_at(old @reports.size) == stack
      and every index in 0..old @reports.size { @stack_at(index) == (old self).stack_at(index) }
  }

  @frames.extend(stack)
  @reports.push(Report { end: @frames.end, cursor })
}

pub inline fn Strip.is_full(self) -> Bool {
  @frames.end >= max_frames or @reports.size >= max_reports
}
