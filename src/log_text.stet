// The text of a logger's file. Each line is a time and a temperature.
import time
import ./farm { Fahrenheit }
import ./forecast { Reading, Temperature }

const byte_order_mark = "\u{feff}"

// This copies nothing, since a request may read two million lines.
pub fn parse_reading(line: [u8]) -> Reading? {
  (first, second) = without_mark(line.trim()).cut(',')
  at = try time.parse(unquoted(first))

  // A logger that converts from Celsius may write 33.980000000000004.
  rounded = try Fahrenheit.from_float(try unquoted(try second).to_float(), :half_even)
  Reading { at, temperature: try Temperature.of(rounded) }
}

fn without_mark(line: [u8]) -> [u8] { line.strip_prefix(byte_order_mark) else line }

fn unquoted(cell: [u8]) -> [u8] {
  is_quoted = cell.size >= 2 and cell[0] == '"' and cell[cell.size - 1] == '"'
  if is_quoted { cell[1..cell.size - 1].trim() } else { cell.trim() }
}
