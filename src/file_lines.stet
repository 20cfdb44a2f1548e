// Tells what each line of a gateway's file is: a header, a row or a damaged line.
//
// A line is cut into cells in three ways, each for its own purpose:
// - A row gives a reading, so here it has to be strict CSV, with a cell for each column.
// - A later header has to be noticed even if it's padded or damaged, so `header.names_in` forgives
//   what's around a name. It still reads CSV where it can, since names are compared in order.
// - A damaged line only takes readings away, so `damaged_line.mentions` is the most generous. It
//   ignores every quote and the columns, and it sees all of a line that's too long to be a row.
import csv
import ./header { Header, NoHeader, Row }

// A later header differs from the first, so what the file's cells mean isn't known.
pub data SecondHeader { line: Int }

pub type Line = header_or_blank | row | damaged

pub type Reader {
  // The number of the latest line, counting from 1.
  pub readonly line_number: Int = 0,
  rows: csv.LineReader,
  first_header: Header? = none,
}

pub fn Reader.new() -> Reader {
  // The columns that aren't used may share a name.
  options = csv.Options { header_rules: csv.HeaderRules { duplicate_names: :first } }
  Reader { rows: csv.named_line_reader_with(options) }
}

pub fn Reader.read(edit self, line: [u8]) -> Line fails NoHeader | SecondHeader {
  @line_number += 1
  text = text_of(line, @rows.max_row_bytes)
  if @first_header is some(first) and header.names_in(text) is some(names) {
    if not first.has_names(names) { fail SecondHeader { line: @line_number } }
    return :header_or_blank
  }

  outcome = parse(edit @rows, text)
  if @first_header is none and not @rows.names.is_empty() { @first_header = Header.of(@rows.names) }

  match outcome {
    :need_input => :header_or_blank
    :invalid(_) => :damaged
    :row => :row
  }
}

// Returns the latest line's cells, if `read` found it to be a row.
pub fn Reader.row(self) -> Row {
  (@first_header else panic("a row comes after the header")).row_of(@rows.row)
}

pub fn Reader.has_header(self) -> Bool { @first_header is not none }

// The columns that aren't used may hold text that isn't UTF-8. Of a line that's too long to be a
// row, this copies just enough to show that it is.
fn text_of(line: [u8], max_row_bytes: Size) -> Text {
  (line.strip_suffix("\r") else line).first_items(max_row_bytes + 1).utf8_lossy()
}

// No cell has a line break, so a stray quote mustn't swallow the lines after it.
fn parse(edit rows: csv.LineReader, line: Str) -> csv.LineResult {
  outcome = rows.add_line(line)
  if not rows.is_mid_row() { return outcome }

  _ = rows.end()
  :invalid(:unclosed_quote)
}
