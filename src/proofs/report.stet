// Lemmas that follow a line into the text that it becomes a part of.
part of report

proof fn concat_contains(left: [u8], right: [u8], line: [u8]) {
  claim if left.contains(line) or right.contains(line) { (left + right).contains(line) }

  prove every at in 0..=left.size {
    if appears_at(left, line, at) { appears_at(left + right, line, at) }
  }

  prove every at in 0..=right.size {
    if appears_at(right, line, at) { appears_at(left + right, line, left.size + at) }
  }
}

proof fn join_contains(pieces: [[u8]], separator: [u8], at: Int, line: [u8]) {
  require 0 <= at < pieces.size
  claim if pieces[at].contains(line) { pieces.join(separator).contains(line) }

  if pieces.size > 1 {
    earlier = pieces[..pieces.size - 1]
    if at < earlier.size { join_contains(earlier, separator, at, line) }
    concat_contains(earlier.join(separator), separator, line)
    concat_contains(earlier.join(separator) + separator, pieces[pieces.size - 1], line)
  }
}
