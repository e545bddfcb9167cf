test "columns are found by their headings, as a spreadsheet saves them" {
  listed = read_schedule(
    "\u{feff}Units; Kind ;ID;Notes;Description\r\n°F;AI;T1;x; Supply, east \r\n;;;;\r\n"
  )
  expect listed == [
    Point {
      id: "T1",
      text: "Supply, east",
      kind: :measurement,
      unit: :known(:temperature),
      unit_text: "°F",
    },
  ]
}

test "a degree sign is read in UTF-8 and in Latin-1" {
  expect decode("°F") == "°F"
  expect decode([0xb0, 'F']) == "°F"
}

test "a list may have no rows" { expect read_controller("name,kind,units\n").is_empty() }

test "a mistake in a list is reported with its line" {
  expect read_controller("") fails Mistake { line: 1, message: "there's no column called \"name\"" }
  expect read_controller("name,kind\n") fails Mistake {
    line: 1,
    message: "there's no column called \"units\"",
  }

  expect read_controller("name,kind,units,Units\n") fails Mistake {
    line: 1,
    message: "two columns are called \"units\"",
  }

  expect read_controller("name,kind,units\nA,AI,\n\n A ,AO,\n") fails Mistake {
    line: 4,
    message: "\"A\" is already on line 2",
  }

  expect read_controller("name,kind,units\n,AI,\n") fails Mistake {
    line: 2,
    message: "the name is blank",
  }

  expect read_controller("name,kind,units\nA,,\n") fails Mistake {
    line: 2,
    message: "the kind is blank",
  }

  expect read_controller("name,kind,units\nA,trend,\n") fails Mistake { line: 2, .. }
  expect read_controller("name,kind,units\nA,AI,\nB,AI\n") fails Mistake { line: 3, .. }
}

test "confirmed pairs have to be in the lists" {
  plant = Plant {
    schedule: read_schedule("id,description,kind,units\nT1,Supply,AI,F\n"),
    controller: read_controller("name,kind,units\nRT,AI,F\nST,AI,F\n"),
  }

  expect read_confirmed("id,name\nT1,ST\nT1,ST\n", plant)
    == [Confirmation { line: 2, link: Link { point: 0, name: 1 } }]
  expect read_confirmed("id,name\nT2,ST\n", plant) fails Mistake {
    line: 2,
    message: "\"T2\" isn't in the schedule",
  }

  expect read_confirmed("id,name\nT1,st\n", plant) fails Mistake {
    line: 2,
    message: "\"st\" isn't in the controller's list",
  }
}

test "any text is either read or refused" (rows: Text) {
  _ = read_controller("name,kind,units\n{rows}") catch Mistake(mistake) {
    expect mistake.line >= 1
    return
  }
}

test "other columns are ignored, even if two have one heading" {
  expect read_controller("name,notes,kind,units,notes\nA,x,AI,F,y\n").map(name => name.id) == ["A"]
}

table Other | heading: Str {
  notes     | "notes"
  shouted   | " NOTES"
  blank     | ""
  id        | "id"
}

test "no other column changes what's read, wherever it is" (others: List<(Other, u8)>) {
  var headings: List<Str> = ["name", "kind", "units"], cells: List<Str> = ["A", "AI", "F"]
  for (other, place) in others {
    at = place % (headings.size + 1)
    headings.insert(at, other.heading)
    cells.insert(at, "x")
  }

  expect read_controller("{headings.join(",")}\n{cells.join(",")}\n")
    == read_controller("name,kind,units\nA,AI,F\n")
}

test "a dash and a quote are read as Excel on Windows saves them" {
  expect decode(['A', 0x96, 'B', 0x92, 's']) == "A–B’s"
}

test "no byte that Windows-1252 defines becomes a control character, or another's character" {
  undefined: List<u8> = [0x81, 0x8d, 0x8f, 0x90, 0x9d]
  bytes = List.filled_by(128, at => u8(0x80 + at)).filter(byte => not undefined.has(byte))
  chars = decode(bytes).char_list()
  expect chars.filter(char => 0x80 <= Int(char) < 0xa0) == []
  expect Set.of(chars).size == bytes.size
}
