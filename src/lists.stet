// Reads the engineer's CSV files.
import csv
import unicode
import ./descriptions
import ./facts { Facts, Filling, Pattern }
import ./glossary { Lesson }
import ./points { Kind, Link, Plant, Point }
import ./units

pub data Mistake { line: Int, message: Text }

pub data Confirmation { line: Int, link: Link }

// Cells are found by their heading in lower case. They're trimmed, and lose any ' that guards them
// against being run as a formula.
type Row { line: Int, cells: Map<Text, Text> }

fn Row.cell(self, heading: Str) -> Text {
  @cells.get(heading) else panic("read_rows checks the headings")
}

fn Row.required(self, heading: Str) -> Text {
  cell = @cell(heading)
  if cell.is_empty() {
    fail Mistake { line: @line, message: "the {heading} is blank" }
  }

  cell
}

// What Windows-1252 has at 0x80 to 0x9f. Its other bytes are as in Latin-1.
const windows_extras: List<Char> =
  "€\u{81}‚ƒ„…†‡ˆ‰Š‹Œ\u{8d}Ž\u{8f}\u{90}‘’“”•–—˜™š›œ\u{9d}žŸ".char_list()

// Excel on Windows saves ° and – as one byte, so a file that isn't UTF-8 is taken as Windows-1252.
pub fn decode(bytes: [u8]) -> Text {
  if bytes.utf8() is some(text) { return text }
  var text = ""
  for byte in bytes {
    text.push_char(if byte is 0x80..=0x9f { windows_extras[byte - 0x80] } else { Char(byte) })
  }

  text
}

fn find_column(headings: [Text], heading: Str) -> Size {
  if headings.count(each => each == heading) > 1 {
    fail Mistake { line: 1, message: "two columns are called \"{heading}\"" }
  }

  headings.find_where(each => each == heading)
    else fail Mistake { line: 1, message: "there's no column called \"{heading}\"" }
}

fn read_rows(text: Str, required: [Str]) -> List<Row> {
  var rows = List<Row>()
  {
    // A named reader would refuse a repeated heading, even of columns that aren't used.
    var reader = csv.reader(text, csv.guess_separator(text)), headings = List<Text>()
    if reader.next() {
      headings = reader.row.map(cell => unicode.trim(cell).lower_ascii())
    }

    var columns = Map<Text, Size>()
    for heading in required { columns[heading] = find_column(headings, heading) }

    while reader.next() {
      if reader.row.size != headings.size {
        fail Mistake { line: reader.line, message: "{csv.ErrorKind.wrong_cell_count.message()}" }
      }

      // A spreadsheet saves a blank row as a line of commas.
      if reader.row.all(cell => unicode.trim(cell).is_empty()) { continue }
      var cells = Map<Text, Text>()
      for heading, column in columns {
        cells[heading] = unicode.trim(csv.unescape_formula(reader.row[column]))
      }

      rows.push(Row { line: reader.line, cells })
    }
  } catch csv.ParseError(e) {
    fail Mistake { line: e.line, message: "{e.kind.message()}" }
  }

  rows
}

fn read_points(text: Str, id_heading: Str, text_heading: Str) -> List<Point> {
  var listed = List<Point>(), line_of = Map<Text, Int>()
  for row in read_rows(text, [id_heading, text_heading, "kind", "units"]) {
    line = row.line
    id = row.required(id_heading)
    if line_of.get(id) is some(first) {
      fail Mistake { line, message: "\"{id}\" is already on line {first}" }
    }

    kind_text = row.required("kind")
    kind = Kind.parse(kind_text) else fail Mistake {
      line,
      message: "\"{kind_text}\" isn't a kind: use measurement, command, either, or a type such as AI",
    }

    unit_text = row.cell("units")
    line_of[id] = line
    listed.push(Point {
      id,
      text: row.required(text_heading),
      kind,
      unit: units.parse(unit_text),
      unit_text,
    })
  }

  listed
}

pub fn read_schedule(text: Str) -> List<Point> { read_points(text, "id", "description") }

pub fn read_controller(text: Str) -> List<Point> { read_points(text, "name", "name") }

fn Row.link(self, id_heading: Str, name_heading: Str, plant: Plant) -> Link {
  id = @required(id_heading)
  name = @required(name_heading)
  Link {
    point: plant.schedule.find_where(point => point.id == id)
      else fail Mistake { line: @line, message: "\"{id}\" isn't in the schedule" },
    name: plant.controller.find_where(point => point.id == name)
      else fail Mistake { line: @line, message: "\"{name}\" isn't in the controller's list" },
  }
}

// A pair that's given twice counts once.
pub fn read_confirmed(text: Str, plant: Plant) -> List<Confirmation> {
  var confirmed = List<Confirmation>(), seen = Set<Link>()
  for row in read_rows(text, ["id", "name"]) {
    link = row.link("id", "name", plant)
    if not seen.has(link) { confirmed.push(Confirmation { line: row.line, link }) }
    seen.add(link)
  }

  confirmed
}

fn Row.pattern(self) -> Pattern { Pattern(@required("controller")) }

fn Row.definite_kind(self) -> Kind {
  value = @required("value")
  if Kind.parse(value) is some(kind) and kind != :either { return kind }
  fail Mistake {
    line: @line,
    message: "\"{value}\" isn't a kind to fill in: use measurement, command, or a type such as AI",
  }
}

fn Row.meaning(self) -> Lesson {
  letters = @required("controller")
  value = @required("value")
  if not letters.chars.all(unicode.is_letter) {
    fail Mistake { line: @line, message: "\"{letters}\" has something other than letters" }
  }

  // Digits that are too many for a numeral are a number all the same.
  meant = descriptions.parse(value)
  if not meant.numerals.is_empty() or value.chars.any(char => char.is_digit()) {
    fail Mistake { line: @line, message: "\"{value}\" has a number" }
  }

  if meant.stated_words == 0 {
    fail Mistake { line: @line, message: "\"{value}\" has no word that a name could stand for" }
  }

  :abbreviation(unicode.lower_simple(letters), copy meant.words[..meant.stated_words])
}

fn Row.site_code(self) -> Text {
  if not @cell("value").is_empty() {
    fail Mistake { line: @line, message: "a site has no value: its code goes under controller" }
  }

  @required("controller")
}

fn Row.rejection(self, plant: Plant, confirmed: [Link]) -> Link {
  link = @link("value", "controller", plant)
  if confirmed.has(link) {
    fail Mistake {
      line: @line,
      message: "\"{@cell("controller")}\" is also confirmed for \"{@cell("value")}\"",
    }
  }

  link
}

pub fn read_known(text: Str, plant: Plant, confirmed: [Link]) -> Facts {
  claim if succeeds {
    every link in confirmed { not result.rejected.has(link) }
  }

  var known = Facts {}
  for row in read_rows(text, ["fact", "controller", "value"]) {
    fact = row.required("fact")
    match fact.lower_ascii() {
      "kind" => known.kinds.push(Filling { pattern: row.pattern(), value: row.definite_kind() })
      "units" => known.units.push(Filling { pattern: row.pattern(), value: row.required("value") })
      "means" => known.meanings.add(row.meaning())
      "site" => known.site_codes.push(row.site_code())
      "not" => known.rejected.add(row.rejection(plant, confirmed))
      else => fail Mistake {
        line: row.line,
        message: "\"{fact}\" isn't a fact: use kind, units, means, site or not",
      }
    }
  }

  known
}
