// Why a text is the same after it's split up and joined again.
part of recording

spec fn after_commas(cells: [Str]) -> [u8] { cells.flat_map(cell => [','] + cell.bytes) }

proof fn cells_rejoin(text: Str, cells: [Str]) {
  require cells == text.parts(',') and cells.size >= 2
  claim text.bytes == cells[0].bytes + [','] + cells[1].bytes + after_commas(cells[2..])

  with_commas(text.bytes)
}

proof fn with_commas(text: [u8]) {
  decreases text.size
  claim text.parts(',').flat_map(cell => [','] + cell) == [','] + text

  end = text.find_or_end(',')
  if end < text.size { with_commas(text[end + 1..]) }
}

proof fn lines_rejoin(text: [u8]) {
  require not text.has('\r') and (text.is_empty() or text[text.size - 1] == '\n')
  decreases text.size
  claim text.line_list().flat_map(line => line + ['\n']) == text

  end = text.find_or_end('\n')
  if end < text.size { lines_rejoin(text[end + 1..]) }
}
