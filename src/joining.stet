// Finds the numbers that a name runs together, as TWR12 does for "Tower 1-2". Such a name shows no
// offset, so what's confirmed of it holds for its own machine alone.
import ./anchors
import ./descriptions { Description, Numeral }
import ./glossary { Glossary, Lesson }
import ./names { Name }
import ./reading { Reading }
import ./series { Series, Verdict }

// The run's digits are those of these numerals, from the left. `lead` is the one among them whose
// machine the letters before the run stand for.
pub data Joint { run: Size, numerals: List<Size>, lead: Size }

// Returns numerals that give these digits when they're laid end to end, each with any zeros before
// it.
fn split(digits: Str, choices: [Size], description: Description) -> List<Size>? {
  if digits.is_empty() { return [] }
  var tried = Set<Int>()
  for at in choices {
    value = description.numerals[at].value
    if tried.has(value) { continue }
    tried.add(value)
    start = if value == 0 { 0 } else { digits.skip(0, "0") }
    rest = digits[start..].strip_prefix("{value}") else continue
    others = choices.filter(other => other != at)
    if split(rest, others, description) is some(later) { return [at] + later }
  }

  none
}

// Returns two or more of the choices, if the run is just their digits. Earlier choices are
// preferred.
pub fn numerals_in(
  run: Size,
  choices: [Size],
  description: Description,
  name: Name,
) -> List<Size>? {
  if name.runs[run].number is none { return none }
  found = try split(name.run_text(run), choices, description)
  if found.size > 1 { found } else { none }
}

// Says whether the `other` run is likely to count a machine too, as the 1 does in TWR11_1 and
// EQ1_EQ11, but not in B1_TWR11 or TWR11_SPD1.
fn is_place(series: Series, other: Size, run: Size, name: Name) -> Bool {
  stem = name.stem(other)
  stem == name.stem(run) or (other > run and (stem.is_empty() or series.varies(stem)))
}

// Returns a run that's just the digits of several numerals, none of which has a place of its own
// elsewhere.
pub fn find(
  series: Series,
  description: Description,
  name: Name,
  reading: Reading,
  partners: [Size?],
) -> Joint? {
  anchored = description.numerals.map(numeral => anchors.find(numeral, name, reading))
  all: List<Size> = List.filled_by(partners.size, at => at)
  for run in 0..name.runs.size {
    owner = partners.find(run)
    if owner is some(at) and description.numerals[at].value == name.number(run) { continue }
    loose = all.filter(at => {
      other = partners[at] else return true
      other == run or (other != anchored[at] and not is_place(series, other, run, name))
    })

    // In "Building 1 tower 1-1", TWR11 is sooner the last two.
    choices = loose.sorted_by(at => at < (owner else 0))
    numerals: List<Size> = numerals_in(run, choices, description, name) else continue
    if owner is some(at) and not numerals.has(at) { continue }
    lead = numerals.min_by(at => (anchored[at] != run, at)) else panic("a run has digits")
    return Joint { run, numerals, lead }
  }

  none
}

// Makes the run the lead's partner, and leaves the other numerals with none.
pub fn Joint.give_to_lead(self, edit partners: List<Size?>) {
  for at in @numerals {
    partners[at] = if at == @lead { @run } else { none }
  }
}

pub fn Joint.lesson(self, description: Description, name: Name) -> Lesson {
  :joined(name.stem(@run), description.labels_at(@numerals), name.number(@run))
}

// Says whether a confirmed name has run numbers together, for one of these families or after some
// of these letters.
pub fn is_known(description: Description, name: Name, glossary: Glossary) -> Bool {
  if description.numerals.size < 2 or glossary.joined.is_empty() { return false }
  description.numerals.any(numeral => glossary.is_joined_family(numeral.family))
    or name.runs.any(run => glossary.is_joined_stem(name.spaced[run.start..run.end]))
}

// What the confirmed names say of a number: the lesson that gives it to this machine, and whether
// any gives it to another, or another to this one.
data Precedent { lesson: Size? = none, is_disputed: Bool = false }

fn Precedent.is_against(self) -> Bool { @is_disputed and @lesson is none }

fn precedent(numerals: [Numeral], stem: Str, value: Int, glossary: Glossary) -> Precedent {
  var found = Precedent {}
  for lesson in glossary.joined {
    :joined(own_stem, from, to) = glossary.lessons[lesson] else panic("it's a joined number")
    if own_stem != stem
        or not from.all(label => numerals.any(each => each.family == label.family)) {
      continue
    }

    is_same_machine = from.all(
      label => numerals.any(each => each.family == label.family and each.value == label.number)
    )
    if is_same_machine and to == value {
      found.lesson = lesson
    } else if is_same_machine or to == value {
      found.is_disputed = true
    }
  }

  found
}

// Only a confirmed machine's numbers are certain, but a name that has a point's own digits, with
// its machine's first, is never ruled out.
fn Joint.verdict(self, known: Precedent) -> Verdict {
  match known.lesson {
    some(lesson) if not known.is_disputed => :learned(lesson)
    _ if @numerals[0] == @lead => :joined
    _ if known.is_against() => :contradicted
    else => :unknown
  }
}

// Returns a verdict for each numeral that's in the joint, or that a confirmed name's joined number
// contradicts. If two runs bear on one numeral, the later decides.
pub fn verdicts(
  joint: Joint?,
  partners: [Size?],
  description: Description,
  name: Name,
  glossary: Glossary,
) -> Map<Size, Verdict> {
  var by_numeral = Map<Size, Verdict>()
  for run, each in name.runs {
    value = each.number else continue
    known = precedent(description.numerals, name.stem(run), value, glossary)
    if joint is some(found) and found.run == run {
      for at in found.numerals { by_numeral[at] = found.verdict(known) }
    } else if known.is_against() {
      // The name is another machine's, so any numeral will do to say so if the run has no partner.
      by_numeral[partners.find(run) else 0] = :contradicted
    }
  }

  by_numeral
}
