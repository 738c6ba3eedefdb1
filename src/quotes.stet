// Finds where a CSV file's quoted cells of several lines open, which the CSV reader doesn't say.

const line_break = ascii_set("\r\n")

pub data LongCell {
  row_line: Int,    // where its row begins
  line: Int,        // where its quote opens
  text: Str,        // as it's written between the quotes
  is_closed: Bool,  // false if there's text after the quote that ends it
}

// Stops at the first quote that's out of place, since there's no telling what's quoted after that.
pub fn long_cells(file: Str) -> List<LongCell> {
  bytes = file.trim_prefix("\u{feff}").bytes
  var cells = List<LongCell>(), at = 0, counted = 0, line = 1, row_line = 1
  while bytes[at..].find('"') is some(distance) {
    open = at + distance
    if open > 0 and bytes[open - 1] is not ',' | '\n' { break }
    close = closing_quote(bytes, open) else break
    at = close + 1
    is_closed = bytes[at..] is [] | [',' | '\n', ..] | ['\r', '\n', ..]
    if bytes[open..close].find_in(line_break) is not none {
      // Every line break since the last of these cells ends a row.
      row_ends = bytes[counted..open].count(byte => byte == '\n')
      line += row_ends
      if row_ends > 0 { row_line = line }
      text = bytes[open + 1..close].utf8() else panic("a quote is a whole character")
      cells.push(LongCell { row_line, line, text, is_closed })
      line += text.count("\n")
      counted = at
    }

    if not is_closed { break }
  }

  cells
}

// Returns the position of the next quote that isn't doubled.
fn closing_quote(bytes: [u8], open: Int) -> Int? {
  var at = open + 1 + try bytes[open + 1..].find('"')
  while bytes.get(at + 1) == '"' { at += 2 + try bytes[at + 2..].find('"') }
  at
}
