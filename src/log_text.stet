// The text of a logger's file. Each line is a time and a temperature.
import time
import ./farm { Fahrenheit }
import ./forecast { Reading, Temperature }

const byte_order_mark = "\u{feff}"
const date_shape = "0000-00-00"
const time_characters = ascii_set("0123456789-+:.TtZz\" \t")
const number_characters = ascii_set("0123456789-+.Ee\" \t")

// No header or reading is longer than this.
const max_line_bytes = 200

// What a file's end shows. A new file has `nothing_yet` until its first reading has been written.
pub type Ending = reading(Reading) | nothing_yet | damage

// The lines that have their line endings. What follows them may be half written, as "3" is on its
// way to "31.5".
pub spec fn whole_lines(text: [u8]) -> [List<u8>] {
  parts = text.parts('\n')
  parts[..parts.size - 1]
}

// The readings on those lines, in written order.
pub spec fn written_in(text: [u8]) -> [Reading] {
  whole_lines(text).filter_map(line => parse_reading(line))
}

// Whether this reading is on the last whole line that isn't blank.
pub spec fn ends_with(text: [u8], reading: Reading) -> Bool {
  lines = whole_lines(text)
  any at in 0..lines.size {
    parse_reading(lines[at]) == reading
      and every later in at + 1..lines.size { is_blank(lines[later]) }
  }
}

// Whether the whole lines are blank, except perhaps for a header at the top.
pub spec fn is_yet_to_begin(text: [u8]) -> Bool {
  every at, line in whole_lines(text) { is_blank(line) or (at == 0 and is_header(line)) }
}

pub fn readings_in(text: [u8]) -> List<Reading> {
  claim result == written_in(text)

  parts = text.split('\n').list()
  parts[..parts.size - 1].filter_map(line => parse_reading(line))
}

pub fn ending(text: [u8]) -> Ending {
  claim if result is :reading(last) { ends_with(text, last) and written_in(text).last() == last }
  claim if result is :nothing_yet { is_yet_to_begin(text) and written_in(text).is_empty() }

  // A sound file raises no alarm.
  claim if result is :damage and text.parts('\n').last() == [] {
    not is_yet_to_begin(text) and every last: Reading { not ends_with(text, last) }
  }

  parts = text.split('\n').list()
  lines = parts[..parts.size - 1]
  rest = parts[parts.size - 1]
  if not (could_become_reading(rest) or (lines.is_empty() and could_become_header(rest))) {
    return :damage
  }

  prove lines == whole_lines(text)
  proof last_reading_of(lines)
  prove every line in lines {
    if is_blank(line) { parse_reading(line) is none }
  }

  at = lines.find_last_where(line => not is_blank(line)) else return :nothing_yet
  if parse_reading(lines[at]) is some(reading) { return :reading(reading) }
  if at == 0 and is_header(lines[at]) { :nothing_yet } else { :damage }
}

// This copies nothing, since a request may read two million lines.
pub fn parse_reading(line: [u8]) -> Reading? {
  (first, second) = without_byte_order_mark(line.trim()).cut(',')
  at = try time.parse(unquoted(first))
  Reading { at, temperature: try Temperature.of(try parse_degrees(unquoted(try second))) }
}

// A logger that converts from Celsius may write 33.980000000000004, which takes the slower way.
fn parse_degrees(cell: [u8]) -> Fahrenheit? {
  Fahrenheit.read(try cell.utf8()) else Fahrenheit.from_float(try cell.to_float(), :half_even)
}

fn is_blank(line: [u8]) -> Bool { line.trim().is_empty() }

// A header names two columns. The first word has to be whole, or "timeout" would pass for one.
fn is_header(line: [u8]) -> Bool {
  name = first_name(line)
  word = name[..name.find_where(byte => not byte.is_letter()) else name.size]
  is_short_text(line)
    and line.count(byte => byte == ',') == 1
    and (word == "time" or word == "timestamp")
}

fn could_become_header(start: [u8]) -> Bool {
  is_header(start)
    or is_header(concat([start.trim(), ","]))
    or (is_short_text(start) and "timestamp".bytes.starts_with(first_name(start)))
    or byte_order_mark.bytes.starts_with(start)
}

fn could_become_reading(start: [u8]) -> Bool {
  if not is_short_text(start) { return false }
  (first, second) = without_byte_order_mark(start.trim()).cut(',')
  if second is some(degrees) {
    return time.parse(unquoted(first)) is not none
      and degrees.all(byte => number_characters.has(byte))
  }

  shape =
    first.trim_start_chars("\"").trim().map(byte => if byte.is_digit() { u8('0') } else { byte })
  date_shape.bytes.starts_with(shape.first_items(date_shape.size))
    and first.all(byte => time_characters.has(byte))
}

fn first_name(line: [u8]) -> List<u8> {
  without_byte_order_mark(line.trim()).trim_start_chars("\"").lower_ascii()
}

// A power cut leaves zero bytes, and some loggers end their lines with a carriage return alone.
fn is_short_text(line: [u8]) -> Bool {
  line.size <= max_line_bytes and line.trim().all(byte => byte >= ' ' or byte == '\t')
}

fn without_byte_order_mark(line: [u8]) -> [u8] { line.strip_prefix(byte_order_mark) else line }

fn unquoted(cell: [u8]) -> [u8] {
  is_quoted = cell.size >= 2 and cell[0] == '"' and cell[cell.size - 1] == '"'
  if is_quoted { cell[1..cell.size - 1].trim() } else { cell.trim() }
}

// The last of the readings is on the last line that has one.
proof fn last_reading_of(lines: [List<u8>]) {
  claim every at in 0..lines.size {
    if parse_reading(lines[at]) is some(reading)
        and every later in at + 1..lines.size { parse_reading(lines[later]) is none } {
      lines.filter_map(line => parse_reading(line)).last() == reading
    }
  }
}
