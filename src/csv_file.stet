// Opens the CSV files that the user writes: a survey, a visitor's answers and a types file.
import csv

pub const line_breaks = ascii_set("\r\n")

// A mistake in one of those files.
pub data Mistake { line: Int, message: Text }

// How a file's header has to match its headings. The two kinds are also refused in different words
// and at different lines, which `wrong_header` gives.
pub type HeaderRule =
  | may_have_more  // It begins with the headings, as a survey's and a visitor's do.
  | exact          // It has just the headings, as a types file's does.

// Returns a reader whose current row is the header.
pub fn open(text: Str, headings: [Text], rule: HeaderRule) -> csv.Reader fails Mistake {
  separator = separator_for(text, headings) else fail wrong_header(text, headings, rule)
  var reader = csv.reader(text, separator)
  _ = next_row(edit reader)
  if rule is :exact and reader.row != headings { fail wrong_header(text, headings, rule) }
  reader
}

// Reads a row into `reader.row`, or returns false if there are no more.
pub fn next_row(edit reader: csv.Reader) -> Bool fails Mistake {
  reader.next() catch e { fail Mistake { line: e.line, message: "{e.kind.message()}" } }
}

// Blank lines may come before a header. Only the message for an exact one counts them.
fn wrong_header(text: Str, headings: [Text], rule: HeaderRule) -> Mistake {
  expected = headings.join(",")
  match rule {
    :may_have_more => Mistake { line: 1, message: "expected a CSV header that begins {expected}" }
    :exact => Mistake { line: header_line(text), message: "expected the CSV header {expected}" }
  }
}

fn header_line(text: Str) -> Int {
  blank_lines = text.trim_prefix("\u{feff}").lines().find_where(line => not line.is_empty()) else 0
  blank_lines + 1
}

// Returns the separator with which the text's first row begins with these headings. Swiss
// spreadsheets write semicolons. A mistake after the headings is left for the CSV reader to
// describe.
fn separator_for(text: Str, headings: [Text]) -> csv.Separator? {
  separators: [csv.Separator; 3] = [',', ';', '\t']
  rows = text.trim_prefix("\u{feff}").trim_chars(line_breaks)
  header = rows[..rows.find_in(line_breaks) else rows.size]
  for separator in separators {
    cells = header.split(separator).list().first_items(headings.size).map(unquoted)
    if cells == headings { return separator }
  }

  none
}

fn unquoted(cell: Str) -> Text { cell.strip_prefix("\"")?.strip_suffix("\"") else cell }
