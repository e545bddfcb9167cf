// Compares the equipment numbers in a description with those in a name.
import ./anchors
import ./descriptions { Description, Numeral }
import ./glossary { Glossary, machine_word }
import ./joining { Joint }
import ./names { Name }
import ./ordering { Order }
import ./reading { Reading }
import ./series { Series, Verdict }

// `partner` is the run of the name that has this number's counterpart. Unless it `is_placed`, that
// may as well be another run that follows the same letters. `is_recurring` says that other letters
// have the partner's number after them too, and is false for a numeral that's in an `Order`.
pub data Check {
  partner: Size?,
  verdict: Verdict,
  is_placed: Bool = true,
  is_recurring: Bool = false,
}

pub data Numbers {
  checks: List<Check>,      // one for each numeral
  unread_runs: List<Size>,  // the name's numbers that nothing accounts for
  extras: List<Size>,       // the lessons that account for others
  orders: List<Size> = [],  // the lessons that say whose number is whose
  joint: Joint? = none,     // of its numerals, only the lead has a partner
}

pub fn Numbers.partners(self) -> List<Size?> { @checks.map(check => check.partner) }

pub fn Numbers.is_joined(self, at: Size) -> Bool {
  @joint is some(joint) and joint.numerals.has(at)
}

// Judges a numeral that's neither run together with another, nor after the same letters as one.
fn verdict_alone(
  series: Series,
  numeral: Numeral,
  partner: Size?,
  description: Description,
  name: Name,
  reading: Reading,
  glossary: Glossary,
) -> Verdict {
  if partner is some(run) {
    letters = anchors.locate(numeral, run, description, name, reading)
    return series.verdict(numeral, name.stem(run), name.number(run), glossary, letters)
  }

  :omitted(glossary.omitted_number(numeral.family, numeral.value) else return :unpaired)
}

// `partners` has a run for each numeral, as `partnering.find` gives them. The description and the
// name have to be among those that the series were made from.
pub fn compare(
  series: Series,
  description: Description,
  name: Name,
  reading: Reading,
  glossary: Glossary,
  take partners: List<Size?>,
) -> Numbers {
  // Numbers that are run together, or that follow the same letters, may have other partners.
  may_join = joining.is_known(description, name, glossary)
  joint = if may_join { joining.find(series, description, name, reading, partners) } else { none }
  if joint is some(found) { found.give_to_lead(edit partners) }
  var orders = List<Order>()
  for group in ordering.groups(description, name, reading, partners) {
    if group.is_symmetric(description, name) { continue }
    orders.push(group.arrange(edit partners, series, description, name, glossary))
  }

  joined: Map<Size, Verdict> = if may_join {
    joining.verdicts(joint, partners, description, name, glossary)
  } else {
    Map()
  }

  var numbers = Numbers {
    checks: [],
    unread_runs: [],
    extras: [],
    orders: orders.filter_map(order => order.lesson),
    joint,
  }

  // What's known of joined numbers comes first, and then what's known of their order.
  for at, numeral in description.numerals {
    partner = partners[at]
    order: read Order? = orders.first_where(each => each.numerals.has(at))
    verdict = joined.get(at)
      else order?.verdict(at)
      else verdict_alone(series, numeral, partner, description, name, reading, glossary)
    numbers.checks.push(Check {
      partner,
      verdict,
      is_placed: order?.is_placed else true,
      is_recurring: order is none and partner is some(run) and series.is_recurring(name, run),
    })
  }

  for at, run in name.runs {
    value = run.number else continue
    if partners.has(at) { continue }
    if glossary.extra_number(name.stem(at), value) is some(lesson) {
      numbers.extras.push(lesson)
    } else {
      numbers.unread_runs.push(at)
    }
  }

  numbers
}

// Says whether a name is about another machine, however its letters are read. That's much quicker
// to see than the letters are to read.
pub fn rules_out(series: Series, description: Description, name: Name, glossary: Glossary) -> Bool {
  not joining.is_known(description, name, glossary)
    and description.numerals.any(numeral => has_only_others(series, numeral, name, glossary))
}

fn has_only_others(series: Series, numeral: Numeral, name: Name, glossary: Glossary) -> Bool {
  if glossary.omitted_number(numeral.family, numeral.value) is not none { return false }
  var has_other = false
  for at, run in name.runs {
    value = run.number else continue
    stem = name.stem(at)
    verdict = series.verdict(numeral, stem, value, glossary, :unread)
    if glossary.extra_number(stem, value) is not none and verdict is not :lined_up | :learned(_) {
      continue
    }

    if verdict != :contradicted { return false }
    has_other = true
  }

  has_other
}

// Says whether the glossary reads this run as one of the description's numbers. Once CH3 is known
// to be "chiller 3", it isn't the 3 of "chiller 2, see note 3".
pub fn has_number(
  series: Series,
  description: Description,
  name: Name,
  run: Size,
  glossary: Glossary,
) -> Bool {
  if joining.is_known(description, name, glossary) {
    choices: List<Size> = List.filled_by(description.numerals.size, at => at)
    if joining.numerals_in(run, choices, description, name) is not none { return true }
  }

  stem = name.stem(run)
  machines = glossary.machines_after(stem)
  owners = description.numerals.filter(
    numeral => machines.has(machine_word(numeral.family))
      or (description.words.get(numeral.end_word) is some(next) and machines.has(next))
  )
  numerals = if owners.is_empty() { description.numerals[..] } else { owners[..] }
  numerals.any(numeral => series.may_read(numeral, stem, name.number(run), glossary))
}
