import ./glossary { Lesson }
import ./partnering

// Compares the first description with the first name.
fn compared(texts: [Str], name_texts: [Str], lessons: [Lesson]) -> Numbers {
  schedule = texts.map(descriptions.parse)
  controller = name_texts.map(names.cut)
  known = Glossary(lessons)
  cut = reading.read_as(schedule[0], controller[0], known, :by_spelling)
  series = Series(schedule, controller)
  partners = partnering.find(series, schedule[0], controller[0], cut, known)
  compare(series, schedule[0], controller[0], cut, known, partners)
}

fn verdict_of(text: Str, name: Str, lessons: [Lesson]) -> Verdict {
  compared([text], [name], lessons).checks[0].verdict
}

fn partners_of(texts: [Str], name_texts: [Str]) -> List<Size?> {
  compared(texts, name_texts, []).checks.map(check => check.partner)
}

test "a number goes with the one after the same word" {
  expect partners_of(["Chiller 1 temp"], ["B1CH02T"]) == [3]
  expect partners_of(["Cell 2 of tower 1"], ["T1C2"]) == [3, 1]
}

test "numbers that follow no machine's letters go in order, apart from those that never vary" {
  expect partners_of(["Tower 1-2"], ["X3_4"]) == [1, 2]
  expect partners_of(["Chiller 1"], ["B1EQ02", "B1EQ03"]) == [3]
  expect partners_of(["Site 1 chiller 1", "Site 1 chiller 2"], ["EQ02"]) == [none, 1]
  expect partners_of(["Chiller 1"], ["B1EQ02", "B2EQ03"]) == [none]
}

test "a learned offset decides" {
  expect verdict_of("Chiller 1", "CH2", [:offset("chiller", ["ch"], 1)]) == :learned(0)
  expect verdict_of("Chiller 1", "CH1", [:offset("chiller", ["ch"], 1)]) == :contradicted
  expect verdict_of("Chiller 1", "CH2", [:offset("pump", ["p"], 1)]) == :unknown
  expect verdict_of("Chiller 1", "CH1", []) == :lined_up
  expect compared(["Chiller 1", "Chiller 2"], ["CH1"], []).checks[0].verdict == :equal
}

test "a name is ruled out unread only if it has numbers, and they're all wrong" {
  known = Glossary([:offset("chiller", ["ch"], 1), :extra_number("b", 1)])
  description = descriptions.parse("Chiller 2")
  controller = ["B1CH2", "B1CH3", "B1CH", "CH2T3"].map(names.cut)
  series = Series([description], controller)
  expect controller.map(name => rules_out(series, description, name, known))
    == [true, false, false, false]
}

test "irregular numbers are known one at a time" {
  lessons: List<Lesson> = [:renumbering("chiller", "ch", 1, 2), :renumbering("chiller", "ch", 2, 1)]
  expect verdict_of("Chiller 2", "CH1", lessons) == :learned(1)
  expect verdict_of("Chiller 3", "CH1", lessons) == :contradicted
  expect verdict_of("Chiller 3", "CH3", lessons) == :unknown
}

test "an extra number is only that number" {
  lessons: List<Lesson> = [:extra_number("b", 1), :omitted_number("site", 4)]
  expect compared(["Site 4"], ["B1"], lessons) == Numbers {
    checks: [Check { partner: none, verdict: :omitted(1) }],
    unread_runs: [],
    extras: [0],
  }

  expect compared(["Site 4"], ["B2"], lessons).unread_runs == [1]
}
