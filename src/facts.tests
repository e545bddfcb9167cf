import ./samples

// Returns the kind and units of a name, given as in samples.point, once the facts are applied.
fn filled(name: Str, rows: Str) -> Text {
  listed = Ledger(Plant { schedule: [], controller: [samples.point(name)] }, [])
  point = samples.informed(listed, rows).plant.controller[0]
  expect point.unit == units.parse(point.unit_text)
  "{point.kind.name} {point.unit_text}".trim()
}

test "a kind fills in only either, and units only those that count as blank" {
  rows = "kind,*,setpoint\nunits,*,gpm"
  expect filled("X|{each("", "no-units", "N/A")}|{each("AV", "BV", "either")}", rows)
    == "command gpm"
  unit = each("psi", "furlongs", "°", "on/off")
  expect filled("X|{unit}|AI", rows) == "measurement {unit}"
}

test "the first matching row wins, for kinds and for units alike" {
  rows = "units,*_N,none\nkind,*_SP,AO\nunits,CH*,°F\nkind,*,AI\nunits,*,psi\nkind,*_SP,AI"
  expect filled("CH1_SP||AV", rows) == "command °F"
  expect filled("P1_SP_2||AV", rows) == "measurement psi"
  expect filled("CH1_N||AV", rows) == "measurement none"
}

test "case is ignored, in any alphabet" {
  expect filled("Kälte_sp||AV", "KIND,KÄLTE_S*,Command") == "command"
}

// Tries every way to match.
fn slowly_matches(pattern: [Char], name: [Char]) -> Bool {
  first = pattern.first() else return name.is_empty()
  if first == '*' {
    return slowly_matches(pattern[1..], name)
      or (not name.is_empty() and slowly_matches(pattern, name[1..]))
  }

  name.first().map(unicode.lower_char) == unicode.lower_char(first)
    and slowly_matches(pattern[1..], name[1..])
}

fn spell(alphabet: Str, size: Size, choice: Int) -> Text {
  chars = alphabet.char_list()
  List.filled_by(size, at => "{chars[choice / chars.size.pow(at) % chars.size]}").join("")
}

test "a pattern matches the whole name, and only its stars are special" {
  alphabet = each(`*äÄb`, `*?\a`, `*[a]`)
  texts = List
    .filled_by(5, size => List.filled_by(4.pow(size), at => spell(alphabet, size, at)))
    .flat_map(alike => alike)
  for pattern in texts {
    fillings = [Filling { pattern: Pattern(pattern), value: true }]
    for name in texts {
      expect (pattern, name, first_match(fillings, name) is not none)
        == (pattern, name, slowly_matches(pattern.char_list(), name.char_list()))
    }
  }
}
