// Why the texts that are read for a piece have just the reports that begin in it.
part of files

spec fn has_no_line_in(contents: [u8], from: Int, to: Int) -> Bool {
  every at in from..to { not starts_line(contents, at) }
}

// `text[..size]` is the file from `start` on, and no line in it begins at or after `end`.
spec fn are_lines_at(text: [u8], size: Int, contents: [u8], start: Int, end: Int) -> Bool {
  0 <= start
    and 0 <= size <= text.size
    and start + size <= contents.size + 1
    and (every i in 0..size { text[i] == (contents.get(start + i) else '\n') })
    and every i in max(end - 1 - start, 0)..size - 1 { text[i] != '\n' }
}

// Reading has got to `at`, in the piece `start..end`.
spec fn has_read(contents: [u8], start: Int, at: Int, end: Int, count: Int) -> Bool {
  0 <= start <= min(at, end)
    and count == reports_in(contents, start, min(at, end))
    and (at >= end or starts_line(contents, at))
}

proof fn before_first_line(contents: [u8], start: Int, at: Int, end: Int) {
  require 0 <= start <= at <= end,
    has_no_line_in(contents, start, at),
    at == end or starts_line(contents, at)
  require end <= contents.size
  claim has_read(contents, start, at, end, 0)
}

proof fn more_lines(
  contents: [u8],
  start: Int,
  at: Int,
  end: Int,
  count: Int,
  text: [u8],
  size: Int,
) {
  require at < end, has_read(contents, start, at, end, count)
  require are_lines_at(text, size, contents, at, end), size >= 1, text[size - 1] == '\n'
  claim has_read(contents, start, at + size, end, count + scanner.report_starts(text, 0, size).size)

  body = body_of(contents)
  inside = min(size, end - at)
  same_starts(text, size, body, at, inside)
  scanner.starts_join(body, start, at, at + inside)
}

proof fn same_starts(text: [u8], size: Int, body: [u8], offset: Int, count: Int) {
  require 0 <= count <= size <= text.size, 0 <= offset, offset + size <= body.size, size >= 1
  require text[..size] == body[offset..offset + size],
    text[size - 1] == '\n',
    scanner.is_line_start(body, offset)
  decreases count
  claim scanner.report_starts(text, 0, count).size
    == scanner.report_starts(body, offset, offset + count).size

  if count > 0 {
    same_starts(text, size, body, offset, count - 1)
    at = count - 1
    scanner.line_is(text, at)
  }
}

proof fn first_pieces_add_up(file: ReportFile, contents: [u8], count: Int) {
  require count >= 0
  claim range_list(0, count).sum(piece => file.reports_in_piece(contents, piece))
    == reports_in(contents, 0, min(count * file.piece_bytes, file.size))

  if count > 0 {
    first_pieces_add_up(file, contents, count - 1)
    scanner.starts_join(
      body_of(contents),
      0,
      min((count - 1) * file.piece_bytes, file.size),
      min(count * file.piece_bytes, file.size),
    )
  }
}
