// Lays the result out as tables.
import csv
import unicode
import ./descriptions { Label }
import ./glossary { Lesson }
import ./ledger { Basis, Ledger }
import ./leftovers { Leftover, explains_all }
import ./points { Link, Plant, Point }

pub table Section | title: Str                  | headings: Str {
  pairs           | "Pairs"                     | "id description name basis relies_on guesses"
  glossary        | "Glossary"                  | "entry controller schedule learned_from"
  doubts          | "In doubt"                  | "id description candidates why"
  missing         | "Seemingly never installed" | "id description kind units not_ruled_out"
  unused          | "Unused controller names"   | "name kind units"
}

// So that a row fits a screen, the text lists this many names, and counts the rest.
const names_on_screen = 3

spec fn has_cell(table_rows: [List<Text>], column: Int, cell: Text) -> Bool {
  any row in table_rows { row.get(column) == cell }
}

// Every point's id and every name is in a table. The tables have no rows to spare, so none is there
// twice.
pub proof fn everything_is_listed(ledger: Ledger, leftovers: [Leftover], names_shown: Size) {
  require explains_all(leftovers, ledger)

  claim if rows(:pairs, ledger, leftovers, names_shown) returns paired
      and rows(:doubts, ledger, leftovers, names_shown) returns doubts
      and rows(:missing, ledger, leftovers, names_shown) returns missing {
    paired.size + doubts.size + missing.size == ledger.plant.schedule.size
      and every point in ledger.plant.schedule {
        has_cell(paired, 0, point.id)
          or has_cell(doubts, 0, point.id)
          or has_cell(missing, 0, point.id)
      }
  }

  claim if rows(:pairs, ledger, leftovers, names_shown) returns paired
      and rows(:unused, ledger, leftovers, names_shown) returns unused {
    paired.size + unused.size == ledger.plant.controller.size
      and every name in ledger.plant.controller {
        has_cell(paired, 2, name.id) or has_cell(unused, 0, name.id)
      }
  }

  prove leftovers.count(each => each.reason != :missing)
      + leftovers.count(each => each.reason == :missing)
    == leftovers.size
  prove every point in 0..ledger.plant.schedule.size {
    ledger.is_point_open(point) or any pair in ledger.pairs { pair.link.point == point }
  }
}

fn rows(
  section: Section,
  ledger: Ledger,
  leftovers: [Leftover],
  names_shown: Size,
) -> List<List<Text>> {
  proved require explains_all(leftovers, ledger)
  claim if section == :pairs {
    result.size == ledger.pairs.size and every pair in ledger.pairs {
      any row in result { shows(row, pair.link, ledger.plant) }
    }
  }

  claim if section == :doubts {
    result.size == leftovers.count(each => each.reason != :missing)
  }

  claim if section == :missing {
    result.size == leftovers.count(each => each.reason == :missing)
  }

  claim every each in leftovers {
    if section == (if each.reason == :missing { Section.missing } else { :doubts }) {
      has_cell(result, 0, ledger.plant.schedule[each.point].id)
    }
  }

  claim if section == :unused {
    result.size + ledger.pairs.size == ledger.plant.controller.size
      and every name in 0..ledger.plant.controller.size {
        if ledger.is_name_open(name) { has_cell(result, 0, ledger.plant.controller[name].id) }
      }
  }

  plant = ledger.plant
  match section {
    :pairs => pair_rows(ledger)
    :glossary => glossary_rows(ledger, names_shown)
    :doubts => leftovers
      .filter(each => each.reason != :missing)
      .map(each => doubt_row(each, plant, names_shown))
    :missing => leftovers
      .filter(each => each.reason == :missing)
      .map(each => missing_row(each, plant, names_shown))
    :unused => ledger.open_names().map(name => name_row(plant.controller[name]))
  }
}

fn name_list(names: [Size], plant: Plant, names_shown: Size) -> Text {
  shown = names.first_items(names_shown).map(name => plant.controller[name].id).join(", ")
  if names.size > names_shown { "{shown} and {names.size - names_shown} more" } else { shown }
}

fn basis_text(basis: Basis) -> Text {
  match basis {
    :confirmed => "confirmed"
    :tagged => "tag"
    :deduced(round) => "round {round}"
    :spelled(_) => "spelling"
  }
}

fn guesses_text(basis: Basis) -> Text {
  :spelled(guesses) = basis else return ""
  guesses
    .map(guess => {
      (written, meant) = written_and_meant(guess)
      "{written}={meant}"
    })
    .join(", ")
}

spec fn shows(row: [Text], link: Link, plant: Plant) -> Bool {
  plant.has(link)
    and row.get(0) == plant.schedule[link.point].id
    and row.get(2) == plant.controller[link.name].id
}

fn pair_rows(ledger: Ledger) -> List<List<Text>> {
  claim result.size == ledger.pairs.size
  claim every pair in ledger.pairs {
    any row in result { shows(row, pair.link, ledger.plant) }
  }

  var listed = List<List<Text>>()
  for pair in ledger.pairs.sorted_by(pair => pair.link.point) {
    point = ledger.plant.schedule[pair.link.point]
    name = ledger.plant.controller[pair.link.name]
    entries = pair.relies_on.map(at => "{at + 1}").join(" ")
    listed.push([
      point.id,
      point.text,
      name.id,
      basis_text(pair.basis),
      entries,
      guesses_text(pair.basis),
    ])
  }

  listed
}

fn machine_text(machine: [Label]) -> Text {
  machine.map(label => copy "{label.family} {label.number}".trim()).join(" and ")
}

// Returns what the controller has, and what the schedule has in its place.
fn written_and_meant(lesson: Lesson) -> (Text, Text) {
  match lesson {
    :abbreviation(letters, words) => (unicode.upper(letters), words.join(" "))
    :extra_letters(letters) => (unicode.upper(letters), "(nothing)")
    :omission(word) => ("(nothing)", word)
    :offset(family, _, 0) => ("n", "{family} n".trim())
    :offset(family, _, shift) =>
      (if shift > 0 { "n+{shift}" } else { "n{shift}" }, "{family} n".trim())
    :renumbering(family, _, from, to) => ("{to}", "{family} {from}".trim())
    :omitted_number(family, value) => ("(nothing)", "the {value} of {family} {value}")
    :extra_number(stem, value) => ("the {value} of {unicode.upper(stem)}{value}", "(nothing)")
    :order(stem, families) => (
      families.map(_ => "{unicode.upper(stem)}n").join(" then "),
      families.map(family => copy "{family} n".trim()).join(" then "),
    )
    :unplaced(stem, from, to) => (
      to.map(value => "{unicode.upper(stem)}{value}").join(" and ") + ", in some order",
      machine_text(from),
    )
    :joined(_, from, to) => ("{to}", machine_text(from))
  }
}

fn glossary_rows(ledger: Ledger, names_shown: Size) -> List<List<Text>> {
  claim result.size == ledger.entries.size
  claim every at in 0..ledger.plant.given.size { result[at].get(3) == "given" }

  var listed = List<List<Text>>()
  for at, entry in ledger.entries {
    (written, meant) = written_and_meant(entry.lesson)
    cited = entry.cites.map(cite => ledger.pairs[cite].link.name)
    source: Text = if cited.is_empty() {
      "given"
    } else {
      name_list(cited, ledger.plant, names_shown)
    }

    listed.push(["{at + 1}", written, meant, source])
  }

  listed
}

fn doubt_row(leftover: Leftover, plant: Plant, names_shown: Size) -> List<Text> {
  point = plant.schedule[leftover.point]
  [point.id, point.text, name_list(leftover.names, plant, names_shown), leftover.reason.text]
}

fn missing_row(leftover: Leftover, plant: Plant, names_shown: Size) -> List<Text> {
  point = plant.schedule[leftover.point]
  [
    point.id,
    point.text,
    point.kind.name,
    point.unit_text,
    name_list(leftover.names, plant, names_shown),
  ]
}

fn name_row(name: Point) -> List<Text> { [name.id, name.kind.name, name.unit_text] }

fn heading_row(section: Section) -> List<Text> { section.headings.words().map(word => copy word) }

pub fn as_text(ledger: Ledger, leftovers: [Leftover]) -> Text {
  proved require explains_all(leftovers, ledger)

  var parts = List<Text>()
  for section in Section.all {
    body = rows(section, ledger, leftovers, names_on_screen)
    var part = "{section.title}: {body.size}\n"
    if not body.is_empty() {
      part.add(unicode.format_table([heading_row(section)] + body, []))
    }

    parts.push(part)
  }

  parts.join("\n")
}

pub fn as_csv(section: Section, ledger: Ledger, leftovers: [Leftover]) -> Text {
  proved require explains_all(leftovers, ledger)

  var writer = csv.Writer.for_people(',', line_ending: :lf)
  writer.write_row(heading_row(section))
  for row in rows(section, ledger, leftovers, ledger.plant.controller.size) {
    writer.write_row(row)
  }

  writer.take_text()
}
