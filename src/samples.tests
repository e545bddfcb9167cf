// Builds small plants for tests. Each row is "text", or "text|units", or "text|units|kind". Its
// text is its id too, unless it begins with "id: ".
import ./comparing { Parsed }
import ./ledger { Ledger }
import ./leftovers
import ./lists
import ./matching
import ./points { Kind, Link, Plant, Point }
import ./units

pub fn point(row: Str) -> Point {
  cells = row.split('|').list()
  unit_text = cells.get(1) else ""
  kind = Kind.parse(cells.get(2) else "AI") else panic("the test names a kind")
  (id, text) = cells[0].cut_text(": ")
  Point { id, text: text else id, kind, unit: units.parse(unit_text), unit_text }
}

// The first `confirmed` rows of the two lists are confirmed as pairs. A row is a Str or a Text.
pub fn settled<S: Shown, C: Shown>(
  schedule: [S],
  controller: [C],
  confirmed: Size = 0,
  facts: Str = "",
) -> Ledger {
  plant = Plant {
    schedule: schedule.map(row => point("{row}")),
    controller: controller.map(row => point("{row}")),
  }

  solved(plant, List.filled_by(confirmed, at => Link { point: at, name: at }), facts)
}

pub fn solved(plant: Plant, confirmed: [Link], facts: Str = "") -> Ledger {
  var result = Ledger(plant, confirmed)
  if not facts.is_empty() { result = informed(result, facts) }
  _ = matching.settle_all(edit result)
  result
}

// `rows` is a file of facts, without its headings.
pub fn informed(listed: Ledger, rows: Str) -> Ledger {
  lists.read_known("fact,controller,value\n{rows}\n", listed.plant, listed.confirmed).apply(listed)
}

// Lists the pairs that the program made, and then each point that's left, with its names.
pub fn outcome(result: Ledger) -> List<Text> {
  plant = result.plant
  made = result.pairs[result.confirmed.size..].map(
    pair => "{plant.schedule[pair.link.point].id} = {plant.controller[pair.link.name].id}"
  )
  left = leftovers.find(result, Parsed(result)).map(leftover => {
    words = [copy leftover.reason.name] + leftover.names.map(name => plant.controller[name].id)
    "{plant.schedule[leftover.point].id}: {words.join(" ")}"
  })

  made + left
}
