// Finds the numbers that a name runs together, as TWR12 does for "Tower 1-2". Such a name shows no
// offset, so what's confirmed of it holds for its own machine alone.
import ./descriptions { Description, Numeral }
import ./glossary { Glossary, Lesson }
import ./names { Name }

// The run's digits are those of these numerals, from the left. `lead` is the one among them whose
// machine the letters before the run stand for.
pub data Joint { run: Size, numerals: List<Size>, lead: Size }

// Returns numerals that give these digits when they're laid end to end, each with any zeros before
// it.
fn split(digits: Str, choices: [Size], description: Description) -> List<Size>? {
  if digits.is_empty() { return [] }
  var tried = Set<Int>()
  for at in choices {
    value = description.numerals[at].value
    if tried.has(value) { continue }
    tried.add(value)
    start = if value == 0 { 0 } else { digits.skip(0, "0") }
    rest = digits[start..].strip_prefix("{value}") else continue
    others = choices.filter(other => other != at)
    if split(rest, others, description) is some(later) { return [at] + later }
  }

  none
}

// Returns two or more of the choices, if the run is just their digits. Earlier choices are
// preferred.
pub fn numerals_in(
  run: Size,
  choices: [Size],
  description: Description,
  name: Name,
) -> List<Size>? {
  if name.runs[run].number is none { return none }
  found = try split(name.run_text(run), choices, description)
  if found.size > 1 { found } else { none }
}

pub fn Joint.lesson(self, description: Description, name: Name) -> Lesson {
  machine =
    @numerals.map(at => (copy description.numerals[at].family, description.numerals[at].value))
  :joined(name.stem(@run), machine, name.number(@run))
}

// Says whether a confirmed name has run numbers together, for one of these families or after some
// of these letters.
pub fn is_known(description: Description, name: Name, glossary: Glossary) -> Bool {
  if description.numerals.size < 2 or glossary.joined.is_empty() { return false }
  description.numerals.any(numeral => glossary.is_joined_family(numeral.family))
    or name.runs.any(run => glossary.is_joined_stem(name.spaced[run.start..run.end]))
}

// What the confirmed names say of a number: the lesson that gives it to this machine, and whether
// any gives it to another, or another to this one.
pub data Precedent { lesson: Size? = none, is_disputed: Bool = false }

pub fn precedent(numerals: [Numeral], stem: Str, value: Int, glossary: Glossary) -> Precedent {
  var found = Precedent {}
  for lesson in glossary.joined {
    :joined(own_stem, from, to) = glossary.lessons[lesson] else panic("it's a joined number")
    if own_stem != stem
        or not from.all(((family, _)) => numerals.any(each => each.family == family)) {
      continue
    }

    is_same_machine = from.all(
      ((family, number)) => numerals.any(each => each.family == family and each.value == number)
    )
    if is_same_machine and to == value {
      found.lesson = lesson
    } else if is_same_machine or to == value {
      found.is_disputed = true
    }
  }

  found
}
