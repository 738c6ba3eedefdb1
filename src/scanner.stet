// Splits the file into a header and rows of cells, as far as its first stray quote.
import csv
import ./problems { Problem }
import ./quotes { Stray }

// A mistake in an earlier row comes before a stray quote. From its row on, the quote is to blame.
pub type Scanner { pub readonly reader: csv.Reader, stray: Stray? }

// Reads the header, whose names match whatever their case and padding.
pub fn Scanner.new(text: Str) -> Scanner {
  var reader = csv.named_reader(text, ',') catch error {
    fail explain(error, quotes.first_stray(text, none))
  }

  stray = quotes.first_stray(text, reader.names.size)
  reader.rename_columns(name => name.trim().lower_ascii()) catch error {
    fail explain(error, stray)
  }

  if stray is some(quote) and quote.affects(reader.line) { fail quote.problem }
  Scanner { reader, stray }
}

// Moves the reader to the next row, and returns false if there's none.
pub fn Scanner.next(edit self) -> Bool {
  has_row = @reader.next() catch error { fail explain(error, @stray) }
  if @stray is some(quote) and (not has_row or quote.affects(@reader.line)) { fail quote.problem }
  has_row
}

fn explain(error: csv.ParseError, stray: Stray?) -> Problem {
  if stray is some(quote) and quote.affects(error.line) { return quote.problem }
  Problem { line: error.line, message: "{error.kind.message()}" }
}
