import csv

// The plain way to read a line, by the CSV library.
fn reading_by_csv(line: Str) -> Reading? {
  rows = csv.rows(line.trim(), ',') catch _ { return none }
  [[at, degrees]] = rows else return none
  rounded = try Fahrenheit.from_float(try degrees.trim().to_float(), :half_even)
  Reading { at: try time.parse(at.trim()), temperature: try Temperature.of(rounded) }
}

fn spellings(cell: Str) -> List<Text> {
  [
    cell,
    " {cell}\t",
    "\"{cell}\"",
    "\" {cell} \"",
    " \"{cell}\"",
    "\"{cell}\" ",
    "\"{cell}",
    "\"\"{cell}\"\"",
  ]
}

test "a line is read as the CSV library reads it" {
  (start, end) = (each("", "\u{feff}"), each("", "\r", ",", ",5"))
  for at in ["2027-05-12T03:00:00Z", "2027-05-12 03:00:00.5-04:00", "03:00", ""].flat_map(
    spellings
  ) {
    for degrees in ["31.5", "-3", "33.980000000000004", "141", "31,5", ""].flat_map(spellings) {
      line = "{start}{at},{degrees}{end}"
      expect parse_reading(line) == reading_by_csv(line)
    }
  }
}

test "a temperature is the same whichever way it's read" (hundredths: i16) {
  degrees = each(
    "{Fahrenheit.units(hundredths)}",
    "{hundredths}e-2",
    "+{hundredths}",
    "0{hundredths}",
    ".{hundredths}",
    "{hundredths}.",
    "3_{hundredths}",
  )
  line = "2027-05-12T03:00:00Z,{degrees}"
  expect parse_reading(line) == reading_by_csv(line)
}
