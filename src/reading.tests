import ./glossary { Lesson }

// Gives the pieces, then the unread letters, and then the unread words.
fn shown(text: Str, name_text: Str, lessons: [Lesson], mode: Mode) -> Text {
  description = descriptions.parse(text)
  name = names.cut(name_text)
  reading = read_as(description, name, Glossary(lessons), mode)
  read_pieces = reading.pieces.map(piece => {
    words = piece.words.map(at => description.words[at]).join("+")
    "{name.spaced[piece.start..piece.end]}={words}"
  })

  letters = reading.unread_letters.map(((start, end)) => "{name.spaced[start..end]}?")
  words = reading.unread_words.map(at => "-{description.words[at]}")
  (read_pieces + letters + words).join(" ")
}

fn spelled(text: Str, name_text: Str) -> Text { shown(text, name_text, [], :by_spelling) }

test "a run is cut where the description's words begin" {
  expect spelled("Supply temperature sensor on chiller two", "B1CH02SWT")
    == "ch=chiller s=supply w=water t=temperature b?"
  expect spelled("Chilled water supply temperature, chiller 1", "CH1CHWST")
    == "ch=chiller ch=chilled w=water s=supply t=temperature"
  expect spelled("Tower 1 fan power", "TWR1FANPWR") == "twr=tower fan=fan pwr=power"
}

test "by spelling, a run is read whole or not at all" {
  expect spelled("Chiller 1 supply temperature", "SITE_CH1_LWT")
    == "ch=chiller site? lwt? -supply -temperature"
  expect shown("Supply temperature", "LWT", [], :loosely) == "w=water t=temperature l? -supply"
}

test "the glossary reads what it knows and leaves the rest" {
  lessons: List<Lesson> = [
    :abbreviation("t", ["temperature"]),
    :abbreviation("w", ["water"]),
    :extra_letters("b"),
    :omission("chilled"),
  ]
  expect shown("Chilled water return temperature", "B1RWT", lessons, :by_glossary)
    == "b= w=water t=temperature r? -return"
  expect shown("Return temperature", "RTEMP", lessons, :by_spelling) == "r=return temp=temperature"
}

test "the implied word isn't read into another word's abbreviation" {
  expect shown("Flow", "FLW", [:abbreviation("w", ["water"])], :by_spelling) == "flw=flow"
}

test "a long, repetitive name doesn't take exponential time" {
  description = descriptions.parse("air ".repeat(40))
  expect read_as(description, names.cut("A".repeat(40)), Glossary([]), :by_spelling).is_complete()
}

table Word | text: Str {
  chiller  | "chiller"
  chilled  | "chilled"
  water    | "water"
  heat     | "kälte"
  two      | "2"
}

table Fragment | text: Str {
  c            | "C"
  ch           | "CH"
  w            | "W"
  ka           | "KÄ"
  two          | "2"
  gap          | "_"
}

test "each letter is read or unread just once, and no word is read twice" (
  words: List<Word>,
  fragments: List<Fragment>,
  mode: Mode,
) {
  description = descriptions.parse(words.map(word => word.text).join(" "))
  name = names.cut(fragments.map(fragment => fragment.text).join(""))
  reading = read_as(description, name, Glossary([:abbreviation("w", ["chilled", "chilled"])]), mode)
  ranges = (reading.pieces.map(piece => (piece.start, piece.end)) + reading.unread_letters).sorted()
  expect ranges.map(((start, end)) => name.spaced[start..end]).join("")
    == name.spaced.words().filter(run => run.to_int() is none).join("")
  used = reading.pieces.flat_map(piece => piece.words) + reading.unread_words
  expect Set.of(used).size == used.size
}

test "digits that are too many for a number are left unread, as letters would be" {
  serial = "2".repeat(20)
  expect shown("", serial, [], :loosely) == "{serial}?"
}
