import ./samples { outcome, settled, solved, unpaired }
import ./sites

// Returns the kind and units of a name, given as in samples.point, once the facts are applied.
fn filled(name: Str, rows: Str) -> Text {
  listed = Ledger(Plant { schedule: [], controller: [samples.point(name)] }, [])
  point = samples.informed(listed, rows).plant.controller[0]
  expect point.unit == units.parse(point.unit_text)
  "{point.kind.name} {point.unit_text}".trim()
}

test "a kind fills in only either, and units only those that count as blank" {
  rows = "kind,*,setpoint\nunits,*,gpm"
  expect filled("X|{each("", "no-units", "N/A")}|{each("AV", "BV", "either")}", rows)
    == "command gpm"
  unit = each("psi", "furlongs", "°", "on/off")
  expect filled("X|{unit}|AI", rows) == "measurement {unit}"
}

test "the first matching row wins, for kinds and for units alike" {
  rows = "units,*_N,none\nkind,*_SP,AO\nunits,CH*,°F\nkind,*,AI\nunits,*,psi\nkind,*_SP,AI"
  expect filled("CH1_SP||AV", rows) == "command °F"
  expect filled("P1_SP_2||AV", rows) == "measurement psi"
  expect filled("CH1_N||AV", rows) == "measurement none"
}

test "case is ignored, in any alphabet" {
  expect filled("Kälte_sp||AV", "KIND,KÄLTE_S*,Command") == "command"
}

// Tries every way to match.
fn slowly_matches(pattern: [Char], name: [Char]) -> Bool {
  first = pattern.first() else return name.is_empty()
  if first == '*' {
    return slowly_matches(pattern[1..], name)
      or (not name.is_empty() and slowly_matches(pattern, name[1..]))
  }

  name.first().map(unicode.lower_char) == unicode.lower_char(first)
    and slowly_matches(pattern[1..], name[1..])
}

fn spell(alphabet: Str, size: Size, choice: Int) -> Text {
  chars = alphabet.char_list()
  List.filled_by(size, at => "{chars[choice / chars.size.pow(at) % chars.size]}").join("")
}

test "a pattern matches the whole name, and only its stars are special" {
  alphabet = each(`*äÄb`, `*?\a`, `*[a]`)
  texts = List
    .filled_by(5, size => List.filled_by(4.pow(size), at => spell(alphabet, size, at)))
    .flat_map(alike => alike)
  for pattern in texts {
    fillings = [Filling { pattern: Pattern(pattern), value: true }]
    for name in texts {
      expect (pattern, name, first_match(fillings, name) is not none)
        == (pattern, name, slowly_matches(pattern.char_list(), name.char_list()))
    }
  }
}

test "only the longest site code that applies is taken off, and never part of a number" {
  codes: List<Text> = ["b1", "B1CUP", "SÜD.", "N", "N2"]
  known = Facts { site_codes: each(codes, codes.reversed()) }
  (name, rest) = each(
    ("B1CH01", "CH01"),
    ("b1cup_OAT", "_OAT"),
    ("B1_2", "_2"),
    ("B12CH01", "B12CH01"),
    ("B1B1CH01", "B1CH01"),
    ("XB1CH01", "XB1CH01"),
    ("süd.1T", "1T"),
    ("N21T", "21T"),
    ("B1", ""),
    ("B", "B"),
  )
  expect known.without_site_code(name) == rest
}

test "a pattern is matched against the name with its site code" {
  expect filled("B1CH1||AV", "site,B1,\nkind,CH*,AI\nkind,B1*,AO") == "command"
}

test "two names that read alike without their site codes are a tie" {
  schedule = ["Chiller 1 flow", "Chiller 2 flow"]
  controller = ["B1CH1FLW", "B1CH2FLW", each("B2CH2FLW", "CH2FLW")]
  expect outcome(settled(schedule, controller, 1, "site,B1,\nsite,B2,"))
    == ["Chiller 2 flow: ambiguous B1CH2FLW {controller[2]}"]
}

test "at site C1, a sensor that's missing from chiller 1 is in doubt until the code is named" {
  schedule = ["Chiller 1 status", "Chiller 1 flow|gpm"]
  controller = ["C1EQ01STS", "C1EQ02FLW|gpm"]
  expect outcome(settled(schedule, controller, 1)) == ["Chiller 1 flow: numbering C1EQ02FLW"]
  expect outcome(settled(schedule, controller, 1, "site,C1,")) == ["Chiller 1 flow: missing"]
}

test "a name that's only a site code reads as nothing" {
  expect outcome(settled(["Boiler 1"], ["B1"], 0, "site,B1,")) == ["Boiler 1: missing B1"]
  expect settled(["Boiler 1"], ["B1"], 1, "site,B1,").entries
    .all(each => each.lesson is not :extra_letters(_))
}

test "a plant whose site codes are named is matched as if its names had none" (seed: u32) {
  set_time_limit(120s)
  site = sites.made_up(seed, each(4, 0), sites.by_alike_initials)
  var coded = copy site.plant
  for at, edit name in coded.controller {
    name.id = ["Z1", "z1X", "Z12_"][at % 3] + name.id
    name.text = name.id
  }

  plain = solved(site.plant, site.confirmed)
  named = solved(coded, site.confirmed, "site,Z1,\nsite,Z1X,\nsite,Z12_,")
  expect named.pairs == plain.pairs and named.entries == plain.entries
  expect unpaired(named) == unpaired(plain)
}
