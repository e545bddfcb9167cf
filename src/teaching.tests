import ./comparing { Parsed }
import ./confirming
import ./ledger { Ledger }
import ./points { Link, Plant }
import ./samples { point }

fn taught_by(text: Str, name: Str) -> List<Lesson> {
  parsed = Parsed(Ledger(Plant { schedule: [point(text)], controller: [point(name)] }, []))
  from_confirmed(confirming.compare(Link { point: 0, name: 0 }, parsed))
}

test "a confirmed pair teaches abbreviations, numbers and extras" {
  expect taught_by("Supply temperature sensor on chiller two", "B1CH02SWT") == [
    :abbreviation("ch", ["chiller"]),
    :abbreviation("s", ["supply"]),
    :abbreviation("w", ["water"]),
    :abbreviation("t", ["temperature"]),
    :renumbering("chiller", "ch", 2, 2),
    :extra_number("b", 1),
    :extra_letters("b"),
  ]
}

test "a confirmed pair teaches abbreviations that no spelling suggests" {
  expect taught_by("Chiller 1 supply temperature", "SITE_EQ11_LVG_H") == [
    :renumbering("chiller", "eq", 1, 11),
    :abbreviation("eq", ["chiller"]),
    :abbreviation("lvg h", ["supply", "temperature"]),
    :extra_letters("site"),
  ]
}

test "a confirmed pair teaches what names leave out" {
  expect taught_by("Zone 4 run status", "STATUS")
    == [:omitted_number("zone", 4), :omission("zone"), :omission("run")]
}

test "an opaque name teaches no numbering and no omissions" {
  expect taught_by("Chiller 2 supply temperature", "AI17").is_empty()
  expect taught_by("Chiller 2 supply temperature", "TT201")
    == [:abbreviation("tt", ["temperature"])]
}

test "renumberings merge into an offset only when they agree" {
  merged = merge(
    [
      (
        0,
        [:renumbering("pump", "p", 1, 4), :renumbering("tower", "twr", 1, 2), :extra_letters("b")],
      ),
      (
        1,
        [:renumbering("pump", "p", 2, 5), :renumbering("tower", "twr", 2, 1), :extra_letters("b")],
      ),
    ],
    [],
  )
  expect merged.keys() == [
    :offset("pump", ["p"], 3),
    :renumbering("tower", "twr", 1, 2),
    :extra_letters("b"),
    :renumbering("tower", "twr", 2, 1),
  ]
  expect merged.values() == [[0, 1], [0], [0, 1], [1]]
}
