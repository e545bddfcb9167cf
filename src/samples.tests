// Builds small plants for tests, and says what became of them. Each row is "text", or "text|units",
// or "text|units|kind". Its text is its id too, unless it begins with "id: ".
import ./comparing { Parsed }
import ./ledger { Ledger }
import ./leftovers { Leftover }
import ./lists
import ./matching
import ./points { Kind, Link, Plant, Point }
import ./units

pub fn point(row: Str) -> Point {
  cells = row.split('|').list()
  unit_text = cells.get(1) else ""
  kind = Kind.parse(cells.get(2) else "AI") else panic("the test names a kind")
  (id, text) = cells[0].cut_text(": ")
  Point { id, text: text else id, kind, unit: units.parse(unit_text), unit_text }
}

// Makes a row from a pattern that has the function at F, the machine's number at #, its part's at @
// and its letters at M. The function may have "|units" after it, which then end the row.
pub fn fill(pattern: Str, function: Str, number: Int, part: Int = 0, machine: Str = "") -> Text {
  (words, rest) = function.cut('|')
  text = pattern
    .replace("#", "{number}")
    .replace("@", "{part}")
    .replace("M", machine)
    .replace("F", words)
  if rest is some(cells) { "{text}|{cells}" } else { text }
}

// The first `confirmed` rows of the two lists are confirmed as pairs. A row is a Str or a Text.
pub fn settled<S: Shown, C: Shown>(
  schedule: [S],
  controller: [C],
  confirmed: Size = 0,
  facts: Str = "",
) -> Ledger {
  plant = Plant {
    schedule: schedule.map(row => point("{row}")),
    controller: controller.map(row => point("{row}")),
  }

  solved(plant, List.filled_by(confirmed, at => Link { point: at, name: at }), facts)
}

pub fn solved(plant: Plant, confirmed: [Link], facts: Str = "") -> Ledger {
  var result = Ledger(plant, confirmed)
  if not facts.is_empty() { result = informed(result, facts) }
  _ = matching.settle_all(edit result)
  result
}

// `rows` is a file of facts, without its headings.
pub fn informed(listed: Ledger, rows: Str) -> Ledger {
  lists.read_known("fact,controller,value\n{rows}\n", listed.plant, listed.confirmed).apply(listed)
}

pub fn unpaired(result: Ledger) -> List<Leftover> { leftovers.find(result, Parsed(result)) }

fn link_text(link: Link, plant: Plant) -> Text {
  "{plant.schedule[link.point].id} = {plant.controller[link.name].id}"
}

fn leftover_text(leftover: Leftover, plant: Plant) -> Text {
  ([copy leftover.reason.name] + leftover.names.map(name => plant.controller[name].id)).join(" ")
}

// Lists the pairs that the program made, in the order that it made them, each with its basis.
pub fn made(result: Ledger) -> List<Text> {
  result.pairs[result.confirmed.size..].map(pair => {
    basis = if pair.basis is :spelled(_) { "spelled" } else { "{pair.basis}" }
    "{link_text(pair.link, result.plant)} {basis}"
  })
}

// Gives the reason and the names for the schedule's last point, which has to have no pair.
pub fn explained(result: Ledger) -> Text {
  last = result.plant.schedule.size - 1
  leftover = unpaired(result).first_where(each => each.point == last) else panic("it has no pair")
  leftover_text(leftover, result.plant)
}

// Lists the pairs that the program made, and then each point that's left, with its names.
pub fn outcome(result: Ledger) -> List<Text> {
  plant = result.plant
  result.pairs[result.confirmed.size..].map(pair => link_text(pair.link, plant))
    + unpaired(result).map(each => "{plant.schedule[each.point].id}: {leftover_text(each, plant)}")
}
