// Finds a stray quote, and the line where it opens, which the CSV reader doesn't say.
import ./kinds { Kind }
import ./problems { Problem }

const line_break = ascii_set("\r\n")
const cell_end = ascii_set(",\r\n")

// A quote that has run on into later rows. `row_line` is where its own row begins.
pub data Stray { row_line: Int, problem: Problem }

pub fn Stray.affects(self, line: Int) -> Bool { line >= @row_line }

// `column_count` is none if the header can't be read, and then only an unclosed quote is found.
pub fn first_stray(file: Str, column_count: Int?) -> Stray? {
  for cell in long_cells(file) {
    message: Str = if not cell.is_closed {
      "a quote isn't closed, or there's text after its closing quote"
    } else if column_count is some(count) and holds_rows(cell.text, count) {
      "a quote opens here, and its cell seems to hold other rows"
    } else {
      continue
    }

    return Stray { row_line: cell.row_line, problem: Problem { line: cell.line, message } }
  }

  none
}

// From one row's note to a later one's there are at least a row's commas, and some row's kind.
fn holds_rows(cell: Str, column_count: Int) -> Bool {
  cell.count(",") >= column_count - 1
    and cell.split_in(cell_end).any(part => Kind.read(part) is not none)
}

// A quoted cell of several lines.
data LongCell {
  row_line: Int,    // where its row begins
  line: Int,        // where its quote opens
  text: Str,        // as it's written between the quotes
  is_closed: Bool,  // false if there's text after the quote that ends it
}

// Stops at the first quote that's out of place, since there's no telling what's quoted after that.
fn long_cells(file: Str) -> List<LongCell> {
  bytes = file.trim_prefix("\u{feff}").bytes
  var cells = List<LongCell>(), at = 0, counted = 0, line = 1, row_line = 1
  while bytes[at..].find('"') is some(distance) {
    open = at + distance
    if open > 0 and bytes[open - 1] is not ',' | '\n' { break }
    close = closing_quote(bytes, open) else break
    at = close + 1
    is_closed = bytes[at..] is [] | [',' | '\n', ..] | ['\r', '\n', ..]
    if bytes[open..close].find_in(line_break) is not none {
      // Every line break since the last of these cells ends a row.
      row_ends = bytes[counted..open].count(byte => byte == '\n')
      line += row_ends
      if row_ends > 0 { row_line = line }
      text = bytes[open + 1..close].utf8() else panic("a quote is a whole character")
      cells.push(LongCell { row_line, line, text, is_closed })
      line += text.count("\n")
      counted = at
    }

    if not is_closed { break }
  }

  cells
}

// Returns the position of the next quote that isn't doubled.
fn closing_quote(bytes: [u8], open: Int) -> Int? {
  var at = open + 1 + try bytes[open + 1..].find('"')
  while bytes.get(at + 1) == '"' { at += 2 + try bytes[at + 2..].find('"') }
  at
}
