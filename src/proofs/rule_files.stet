// Why `parse` sees every zero byte.
part of rule_files

proof fn zeros_are_in_lines(text: [u8]) {
  require every line in text.line_list() { not line.has(0) }
  decreases text.size
  claim not text.has(0)

  end = text.find_or_end('\n')
  if end < text.size { zeros_are_in_lines(text[end + 1..]) }
}
