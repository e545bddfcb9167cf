// Compares the equipment numbers in a description with those in a name.
import ./anchors
import ./descriptions { Description, Numeral }
import ./glossary { Glossary, machine_word }
import ./joining { Joint }
import ./names { Name }
import ./ordering { Group }
import ./reading { Reading }
import ./series { Series, Verdict }

// `partner` is the run of the name that has this number's counterpart. Unless it `is_placed`, that
// may as well be another run that follows the same letters.
pub data Check {
  partner: Size?,
  verdict: Verdict,
  is_placed: Bool = true,
  is_recurring: Bool = false,  // other letters have the partner's number after them too
}

pub data Numbers {
  checks: List<Check>,      // one for each numeral
  unread_runs: List<Size>,  // the name's numbers that nothing accounts for
  tags: List<Size>,         // the lessons that account for others
  orders: List<Size> = [],  // the lessons that say whose number is whose
  joint: Joint? = none,     // of its numerals, only the lead has a partner
}

pub fn Numbers.is_joined(self, at: Size) -> Bool {
  @joint is some(joint) and joint.numerals.has(at)
}

// Says whether the `other` run is likely to count a machine too, as the 1 does in TWR11_1 and
// EQ1_EQ11, but not in B1_TWR11 or TWR11_SPD1.
fn is_place(series: Series, other: Size, run: Size, name: Name) -> Bool {
  stem = name.stem(other)
  stem == name.stem(run) or (other > run and (stem.is_empty() or series.varies(stem)))
}

// Returns a run that's just the digits of several numerals, none of which has a place of its own
// elsewhere.
pub fn find_joint(
  series: Series,
  description: Description,
  name: Name,
  reading: Reading,
  partners: [Size?],
) -> Joint? {
  anchored = description.numerals.map(numeral => anchors.find(numeral, name, reading))
  all: List<Size> = List.filled_by(partners.size, at => at)
  for run in 0..name.runs.size {
    owner = partners.find(run)
    if owner is some(at) and description.numerals[at].value == name.number(run) { continue }
    loose = all.filter(at => {
      other = partners[at] else return true
      other == run or (other != anchored[at] and not is_place(series, other, run, name))
    })

    // In "Building 1 tower 1-1", TWR11 is sooner the last two.
    choices = loose.sorted_by(at => at < (owner else 0))
    numerals: List<Size> = joining.numerals_in(run, choices, description, name) else continue
    if owner is some(at) and not numerals.has(at) { continue }
    lead = numerals.min_by(at => (anchored[at] != run, at)) else panic("a run has digits")
    return Joint { run, numerals, lead }
  }

  none
}

// Judges again the numbers that may be run together. Only a confirmed machine's are certain, but a
// name that has a point's own digits, with its machine's first, is never ruled out.
fn rejoin(edit numbers: Numbers, description: Description, name: Name, glossary: Glossary) {
  for run, each in name.runs {
    value = each.number else continue
    known = joining.precedent(description.numerals, name.stem(run), value, glossary)
    is_refused = known.is_disputed and known.lesson is none
    if numbers.joint is some(joint) and joint.run == run {
      verdict: Verdict = match known.lesson {
        some(lesson) if not known.is_disputed => :learned(lesson)
        _ if joint.numerals[0] == joint.lead => :joined
        _ if is_refused => :contradicted
        else => :unknown
      }

      for at in joint.numerals { numbers.checks[at].verdict = verdict }
    } else if is_refused {
      // The name is another machine's, so any numeral will do to say so if the run has no partner.
      at = numbers.checks.find_where(check => check.partner == run) else 0
      numbers.checks[at].verdict = :contradicted
    }
  }
}

// Says whether a name is about another machine, however its letters are read. That's much quicker
// to see than the letters are to read.
pub fn rules_out(series: Series, description: Description, name: Name, glossary: Glossary) -> Bool {
  not joining.is_known(description, name, glossary)
    and description.numerals.any(numeral => has_only_others(series, numeral, name, glossary))
}

fn has_only_others(series: Series, numeral: Numeral, name: Name, glossary: Glossary) -> Bool {
  if glossary.omitted_number(numeral.family, numeral.value) is not none { return false }
  var has_other = false
  for at, run in name.runs {
    value = run.number else continue
    stem = name.stem(at)
    verdict = series.verdict(numeral, stem, value, glossary, :unread)
    if glossary.tag_number(stem, value) is not none and verdict is not :lined_up | :learned(_) {
      continue
    }

    if verdict != :contradicted { return false }
    has_other = true
  }

  has_other
}

// Says whether the glossary reads this run as one of the description's numbers. Once CH3 is known
// to be "chiller 3", it isn't the 3 of "chiller 2, see note 3".
pub fn has_number(
  series: Series,
  description: Description,
  name: Name,
  run: Size,
  glossary: Glossary,
) -> Bool {
  if joining.is_known(description, name, glossary) {
    choices: List<Size> = List.filled_by(description.numerals.size, at => at)
    if joining.numerals_in(run, choices, description, name) is not none { return true }
  }

  stem = name.stem(run)
  machines = glossary.machines_after(stem)
  owners = description.numerals.filter(
    numeral => machines.has(machine_word(numeral.family))
      or (description.words.get(numeral.end_word) is some(next) and machines.has(next))
  )
  numerals = if owners.is_empty() { description.numerals[..] } else { owners[..] }
  numerals.any(numeral => series.may_read(numeral, stem, name.number(run), glossary))
}

// Judges a group's numbers together, by the order that suits them best.
fn in_any_order(
  series: Series,
  group: Group,
  description: Description,
  name: Name,
  glossary: Glossary,
) -> Verdict {
  var verdicts = Map<(Size, Size), Verdict>()
  for at in group.numerals {
    for run in group.runs {
      verdicts[(at, run)] =
        series.verdict(description.numerals[at], name.stem(run), name.number(run), glossary)
    }
  }

  if group.may_agree((at, run) => verdicts[(at, run)] is :learned(_) | :lined_up | :equal) {
    :unordered
  } else if group.may_agree((at, run) => verdicts[(at, run)] is not :unequal | :contradicted) {
    :unknown
  } else if group.may_agree((at, run) => verdicts[(at, run)] != :contradicted) {
    :unequal
  } else {
    :contradicted
  }
}

// Judges again the numbers that follow the same letters, which were taken in the words' order.
fn reorder(
  series: Series,
  edit numbers: Numbers,
  group: Group,
  description: Description,
  name: Name,
  glossary: Glossary,
) {
  if group.is_symmetric(description, name) { return }
  if group.known_order(description, glossary) is some((lesson, numerals)) {
    numbers.orders.push(lesson)
    for place, at in numerals {
      run = group.runs[place]
      verdict = series.verdict(description.numerals[at], name.stem(run), name.number(run), glossary)
      numbers.checks[at] = Check { partner: run, verdict }
    }

    return
  }

  // The numbers alone may still say whose is whose, which matters if the pair is confirmed.
  own = group.own_order(description, name)
  is_placed = own is not none or group.has_one_number(name)
  verdict = in_any_order(series, group, description, name, glossary)
  for place, at in own else group.numerals {
    partner: Size? = if own is none { numbers.checks[at].partner } else { group.runs[place] }
    numbers.checks[at] = Check { partner, verdict, is_placed }
  }
}

// The description and the name have to be among those that the series were made from.
pub fn compare(
  series: Series,
  description: Description,
  name: Name,
  reading: Reading,
  glossary: Glossary,
  take partners: List<Size?>,
) -> Numbers {
  var numbers = Numbers { checks: [], unread_runs: [], tags: [] }
  may_join = joining.is_known(description, name, glossary)
  if may_join and find_joint(series, description, name, reading, partners) is some(joint) {
    for at in joint.numerals {
      partners[at] = if at == joint.lead { joint.run } else { none }
    }

    numbers.joint = joint
  }

  for at, numeral in description.numerals {
    verdict: Verdict = if partners[at] is some(run) {
      letters = anchors.locate(numeral, run, description, name, reading)
      series.verdict(numeral, name.stem(run), name.number(run), glossary, letters)
    } else if glossary.omitted_number(numeral.family, numeral.value) is some(lesson) {
      :omitted(lesson)
    } else {
      :unpaired
    }

    is_recurring = partners[at] is some(run) and series.is_recurring(name, run)
    numbers.checks.push(Check { partner: partners[at], verdict, is_recurring })
  }

  for at, run in name.runs {
    value = run.number else continue
    if partners.has(at) { continue }
    if glossary.tag_number(name.stem(at), value) is some(lesson) {
      numbers.tags.push(lesson)
    } else {
      numbers.unread_runs.push(at)
    }
  }

  for group in ordering.groups(description, name, reading, partners) {
    reorder(series, edit numbers, group, description, name, glossary)
  }

  if may_join { rejoin(edit numbers, description, name, glossary) }
  numbers
}
