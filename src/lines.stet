// Keeps the text of reports that may be shown as examples, if the input can't be read again.

// Says where in the input a report is: its offset in a file, or its line's number in a stream.
pub type Place = Int

type Line { place: Place, start: Size }

// The lines lie end to end in `bytes`.
pub type Lines { lines: List<Line> = [], bytes: List<u8> = [] }

pub fn Lines.new() -> Lines { Lines {} }

pub fn Lines.is_empty(self) -> Bool { @lines.is_empty() }

pub fn Lines.byte_count(self) -> Int { 16 * @lines.size + @bytes.size }

pub fn Lines.add(edit self, place: Place, text: [u8]) {
  @lines.push(Line { place, start: @bytes.size })
  @bytes.extend(text)
}

pub fn Lines.text(self, index: Size) -> [u8] {
  @bytes[@lines[index].start..(@lines.get(index + 1)?.start else @bytes.size)]
}

pub fn Lines.for_each(self, visit: fn(Place, [u8])) {
  for index, line in @lines { visit(line.place, @text(index)) }
}

pub fn Lines.without(self, places: Set<Place>) -> Lines {
  var kept = Lines {}
  @for_each((place, text) => if not places.has(place) { kept.add(place, text) })
  kept
}

pub fn Lines.clear(edit self) {
  @lines.clear()
  @bytes.clear()
}
