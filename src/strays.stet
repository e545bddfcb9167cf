// Finds the names that a machine with no pair may have. A stray is an unused name whose numbers are
// no scheduled machine's, as CH201 is once chiller 1 is confirmed as CH101.
import parallel
import ./comparing { Parsed }
import ./descriptions { Label }
import ./equipment
import ./glossary { Glossary }
import ./ledger { Ledger, Pair }
import ./names { Name }
import ./points { Kind, Link }
import ./units { Unit }

// All of a point but its numbers. Points that have the same shape have the same strays,
// but for those that are rejected.
type Shape { words: List<Text>, families: List<Text>, kind: Kind, unit: Unit }

fn shape_of(point: Size, ledger: Ledger, parsed: Parsed) -> Shape {
  description = parsed.descriptions[point]
  Shape {
    words: description.words,
    families: description.numerals.map(numeral => numeral.family),
    kind: ledger.plant.schedule[point].kind,
    unit: ledger.plant.schedule[point].unit,
  }
}

// Returns each of a name's numbers, with the letters that it follows.
fn numbers_in(name: Name) -> List<(Text, Int)> {
  var found = List<(Text, Int)>()
  for at, run in name.runs {
    if run.number is some(value) { found.push((name.stem(at), value)) }
  }

  found
}

// A pair that was made by its tag shows nothing of how its machine is numbered, so doesn't count
// here.
fn numbered_pairs(ledger: Ledger) -> List<Pair> {
  ledger.pairs.filter(pair => pair.basis != :tagged)
}

// Returns the unused names, apart from those that are numbered just as a paired machine's name is.
fn unclaimed_names(ledger: Ledger, parsed: Parsed) -> List<Size> {
  claimed = Set.of(
    numbered_pairs(ledger)
      .filter(pair => not parsed.descriptions[pair.link.point].numerals.is_empty())
      .map(pair => numbers_in(parsed.names[pair.link.name]))
  )
  ledger.open_names().filter(name => not claimed.has(numbers_in(parsed.names[name])))
}

// Returns the unpaired points of the machines that have no pair, even on one of their parts.
fn bare_points(ledger: Ledger, parsed: Parsed) -> List<Size> {
  paired = Set.of(
    numbered_pairs(ledger).map(pair => equipment.labels(parsed.descriptions[pair.link.point]))
  )
  ledger.open_points().filter(point => {
    machine = equipment.machine(parsed.descriptions[point])
    not machine.is_empty() and not paired.any(labels => machine.all(label => labels.has(label)))
  })
}

// Returns the numbers that a point with these labels would have on each scheduled machine.
fn numbers_on(scheduled: Set<List<Label>>, own: [Label]) -> Set<List<Int>> {
  var found = Set<List<Int>>()
  for labels in scheduled {
    numbers =
      own.filter_map(label => labels.first_where(each => each.family == label.family)?.number)
    if numbers.size == own.size { found.add(numbers) }
  }

  found
}

// Returns the strays that read as each point, for the points whose machine has no pair.
pub fn find(ledger: Ledger, parsed: Parsed, glossary: Glossary) -> Map<Size, List<Size>> {
  claim every point, names in result { ledger.plant.rejects_none(point, names) }

  scheduled = Set.of(parsed.descriptions.map(equipment.labels))
  unclaimed = unclaimed_names(ledger, parsed)
  groups = bare_points(ledger, parsed).group_by(point => shape_of(point, ledger, parsed)).values()
  found = parallel.map(groups, alike => {
    point = alike[0]
    machines = numbers_on(scheduled, equipment.labels(parsed.descriptions[point]))
    unclaimed.filter(name => {
      link = Link { point, name }
      if ledger.plant.fit(link) == :incompatible { return false }
      comparison = parsed.compare(link, glossary, :loosely)
      comparison.reading.is_complete()
        and not machines.any(numbers => parsed.is_numbered_as(comparison, numbers, glossary))
    })
  })

  var by_point = Map<Size, List<Size>>()
  for at, alike in groups {
    for point in alike {
      by_point[point] =
        found[at].filter(name => not ledger.plant.rejected.has(Link { point, name }))
    }
  }

  by_point
}
