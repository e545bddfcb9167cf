// Lays the result out as tables.
import unicode
import ./ledger { Ledger }
import ./points { Point }

pub table Section | title: Str                                  | headings: Str {
  pairs           | "Pairs"                                     | "id description name"
  unpaired        | "Not paired"                                | "id description kind units"
  extra           | "In the controller but not in the schedule" | "name kind units"
}

fn rows(section: Section, ledger: Ledger) -> List<List<Text>> {
  plant = ledger.plant
  match section {
    :pairs => pair_rows(ledger)
    :unpaired => ledger.open_points().map(point => point_row(plant.schedule[point]))
    :extra => ledger.open_names().map(name => name_row(plant.controller[name]))
  }
}

fn pair_rows(ledger: Ledger) -> List<List<Text>> {
  var listed = List<List<Text>>()
  for pair in ledger.pairs.sorted_by(pair => pair.link.point) {
    point = ledger.plant.schedule[pair.link.point]
    listed.push([point.id, point.text, ledger.plant.controller[pair.link.name].id])
  }

  listed
}

fn point_row(point: Point) -> List<Text> {
  [point.id, point.text, point.kind.name, point.unit_text]
}

fn name_row(name: Point) -> List<Text> { [name.id, name.kind.name, name.unit_text] }

fn heading_row(section: Section) -> List<Text> { section.headings.words().map(word => copy word) }

pub fn as_text(ledger: Ledger) -> Text {
  var parts = List<Text>()
  for section in Section.all {
    body = rows(section, ledger)
    var part = "{section.title}: {body.size}\n"
    if not body.is_empty() {
      part.add(unicode.format_table([heading_row(section)] + body, []))
    }

    parts.push(part)
  }

  parts.join("\n")
}
