import ./glossary { Lesson }

fn found(text: Str, name_text: Str, lessons: [Lesson], guessing: Guessing) -> Text {
  description = descriptions.parse(text)
  name = names.cut(name_text)
  find(description, name, Glossary(lessons), guessing, _ => true)
    .map(piece => {
      words = piece.words.map(at => description.words[at]).join("+")
      "{name.spaced[piece.start..piece.end]}={words}"
    })
    .join(" ")
}

test "without guessing, only whole words and lessons are found" {
  lessons: List<Lesson> = [
    :abbreviation("lt", ["supply", "temp"]),
    :extra_letters("b"),
    :abbreviation("r", ["return"]),
  ]
  expect found("Fan supply temp", "B_FANLT_RB", lessons, :off) == "fan=fan lt=supply+temp b="
  expect found("Fan supply pressure", "LT", lessons, :off) == ""
}

test "a guess keeps the word's first letter, and the order of the rest" {
  expect found("speed", "SPDE", [], :careful) == "s=speed sp=speed spd=speed"
  expect found("speed", "PD", [], :careful) == ""
  expect found("heat exchanger", "HX", [], :careful) == "h=heat x=exchanger"
  expect found("kälte", "KÄL", [], :careful) == "k=kälte kä=kälte käl=kälte"
}

test "a unit may stand for its quantity" { expect found("flow", "GPM", [], :careful) == "gpm=flow" }

test "a careful guess doesn't give a word a second short abbreviation" {
  lessons: List<Lesson> = [:abbreviation("sup", ["supply"])]
  expect found("supply", "SPLY", lessons, :careful) == "spl=supply sply=supply"
  expect found("supply", "S", lessons, :free) == "s=supply"
}

test "a known site code isn't guessed to be a word, though the same letter elsewhere may be" {
  lessons: List<Lesson> = [:extra_letters("b"), :extra_number("b", 1)]
  expect found("bearing", "B1T", lessons, each(:careful, :free)) == "b="
  expect found("bearing", "B_T", lessons, :careful) == "b=bearing b="
}

test "a run that's known as a whole isn't broken up by guesses" {
  expect found("Chiller return", "CHLR", [:abbreviation("chlr", ["chiller"])], :free)
    == "chlr=chiller chlr=chiller"
}
