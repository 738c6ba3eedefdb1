// Finds where a CSV file's quoted cells of several lines open, which the CSV reader doesn't say.

const line_break = ascii_set("\r\n")

pub data LongCell {
  row_line: Int,    // where its row begins
  line: Int,        // where its quote opens
  text: Str,        // as it's written between the quotes
  is_closed: Bool,  // false if there's text after the quote that ends it
}

// Stops at the first quote that's out of place, since there's no telling what's quoted after that.
pub fn long_cells(file: Str) -> List<LongCell> {
  var cells = List<LongCell>(), rest = file.trim_prefix("\u{feff}"), line = 1, row_line = 1
  while rest.cut('"') is (before, some(opened)) {
    if before.bytes.last() is some(last) and last is not ',' | '\n' { break }
    size = closing_quote(opened) else break
    text = opened[..size]
    rest = opened[size + 1..]
    is_closed = rest.is_empty() or rest.bytes is [',' | '\n', ..] | ['\r', '\n', ..]

    line += before.count("\n")
    if before.has('\n') { row_line = line }
    if text.find_in(line_break) is not none {
      cells.push(LongCell { row_line, line, text, is_closed })
    }

    if not is_closed { break }
    line += text.count("\n")
  }

  cells
}

// Returns the position of the first quote that isn't doubled.
fn closing_quote(text: Str) -> Int? {
  var at = try text.bytes.find('"')
  while text.get(at + 1) == '"' { at += 2 + try text.bytes[at + 2..].find('"') }
  at
}
