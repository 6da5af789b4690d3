// The inductions behind the lemmas in wrapping.stet.
part of wrapping

proof fn counted_so_far(pieces: [Piece], lines: [Line], max_width: Int, at: Size, done: Int) {
  require is_wrapping(pieces, lines, max_width), 1 <= done <= lines.size, not is_gap_at(pieces, at)
  claim lines[..done].count(line => line.first <= at < line.end)
    == if at < lines[done - 1].end { 1 } else { 0 }
  decreases done

  if done > 1 { counted_so_far(pieces, lines, max_width, at, done - 1) }
}

proof fn read_so_far(pieces: [Piece], lines: [Line], max_width: Int, done: Int) {
  require is_wrapping(pieces, lines, max_width), 1 <= done <= lines.size
  claim without_gaps(lines[..done].flat_map(line => line.text.bytes))
    == without_gaps(spelled(pieces[..lines[done - 1].end]))
  decreases done

  if done > 1 {
    read_so_far(pieces, lines, max_width, done - 1)
    above = lines[done - 2]
    below = lines[done - 1]
    prove is_run(pieces, above, max_width)
      and is_run(pieces, below, max_width)
      and follows(pieces, above, below)
    prove without_gaps(spelled(pieces[..below.first])) == without_gaps(spelled(pieces[..above.end]))
    prove spelled(pieces[..below.end]) == spelled(pieces[..below.first]) + below.text.bytes
  }
}
