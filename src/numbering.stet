// Compares the equipment numbers in a description with those in a name.
import ./descriptions { Description, Numeral }
import ./glossary { Glossary, machine_word }
import ./joining { Joint }
import ./names { Name }
import ./ordering { Group }
import ./reading { Reading }
import ./sides { Sides }

// All the numbers that each family has in the schedule, and each stem in the controller, in order.
// `recurring` has the numbers that follow more than one stem, and whether that's at the names' end.
pub type Series {
  by_family: Map<Text, List<Int>>,
  by_stem: Map<Text, List<Int>>,
  recurring: Set<(Int, Bool)>,
}

fn placed(name: Name, run: Size) -> (Int, Bool) { (name.number(run), run == name.runs.size - 1) }

pub fn Series.new(schedule: [Description], controller: [Name]) -> Series {
  var by_family = Map<Text, List<Int>>(), by_stem = Map<Text, List<Int>>()
  for description in schedule {
    for numeral in description.numerals {
      by_family.get_or_insert(numeral.family, []).push_unique(numeral.value)
    }
  }

  var first_stem = Map<(Int, Bool), Text>(), recurring = Set<(Int, Bool)>()
  for name in controller {
    for at, run in name.runs {
      value = run.number else continue
      stem = name.stem(at)
      by_stem.get_or_insert(stem, []).push_unique(value)
      if first_stem.get_or_insert(placed(name, at), stem) != stem {
        recurring.add(placed(name, at))
      }
    }
  }

  for _, edit values in by_family { values.sort() }
  for _, edit values in by_stem { values.sort() }
  Series { by_family, by_stem, recurring }
}

// Says whether these letters are followed by more than one number in the controller's list.
pub fn Series.varies(self, stem: Str) -> Bool { @by_stem[stem].size > 1 }

// Says whether the schedule has more than one machine of this family.
pub fn Series.has_several(self, family: Str) -> Bool { @by_family[family].size > 1 }

// Returns the shift that lays one whole series on the other, if there's no other likely story.
// 1-3 against 2-4 may as well be one machine missing and another added, and 1 against 7 is too
// little to go on.
fn line_up(scheduled: [Int], installed: [Int]) -> Int? {
  if scheduled.size != installed.size { return none }
  shift = (try installed.first()) - scheduled[0]
  for at, value in scheduled {
    if installed[at] - value != shift { return none }
  }

  if shift == 0 { return 0 }
  are_apart =
    installed[0] > scheduled[scheduled.size - 1] or installed[installed.size - 1] < scheduled[0]
  if scheduled.size > 1 and (are_apart or (installed[0] == 0 and shift == -1)) {
    shift
  } else {
    none
  }
}

// Installers count from 0, or give each family its own ten. After any other shift, the schedule's
// machines may just as well be new ones that aren't in yet.
fn is_customary(shift: Int, installed: [Int]) -> Bool {
  shift % 10 == 0 or (shift == -1 and installed[0] == 0)
}

// What's known of a scheduled number. `learned` and `omitted` hold a position in the glossary.
pub type Verdict =
  | learned(Size)
  | omitted(Size)
  | lined_up
  | in_step      // the series would line up, but by a shift that takes a confirmed pair
  | out_of_step  // they would, and this number doesn't keep to that shift
  | equal        // the numbers are probably the schedule's own, and this one agrees
  | unequal
  | unordered  // it's one of two after the same letters, which agree if they're in the right order
  // the name's number is this one run together with another, in a way that isn't confirmed
  | joined
  | unknown
  | unpaired
  | contradicted

// `partner` is the run of the name that has this number's counterpart. Unless it `is_placed`, that
// may as well be another run that follows the same letters.
pub data Check {
  partner: Size?,
  verdict: Verdict,
  is_placed: Bool = true,
  is_recurring: Bool = false,  // other letters have the partner's number after them too
}

pub data Numbers {
  checks: List<Check>,      // one for each numeral
  unread_runs: List<Size>,  // the name's numbers that nothing accounts for
  tags: List<Size>,         // the lessons that account for others
  orders: List<Size> = [],  // the lessons that say whose number is whose
  joint: Joint? = none,     // of its numerals, only the lead has a partner
}

pub fn Numbers.is_joined(self, at: Size) -> Bool {
  @joint is some(joint) and joint.numerals.has(at)
}

// Returns the number that follows the letters for a numeral's last word, as 02 follows CH.
pub fn anchor(numeral: Numeral, name: Name, reading: Reading) -> Size? {
  if numeral.first_word == numeral.end_word { return none }
  piece = try reading.pieces.first_where(piece => piece.words.has(numeral.last_word()))
  name.number_after(piece.end)
}

// Returns the letters for a numeral's last word, if no number follows them, as none follows CH in
// CH_FLW2. Letters that begin with the word will do, as CHLR does for CH-1.
pub fn letters_apart(
  numeral: Numeral,
  description: Description,
  name: Name,
  reading: Reading,
) -> Str? {
  from name

  if numeral.first_word == numeral.end_word { return none }
  (start, end) = if reading.pieces.first_where(each => each.words.has(numeral.last_word()))
      is some(piece) {
    (piece.start, piece.end)
  } else {
    word = description.words[numeral.last_word()]
    try reading.unread_letters.first_where(((from, to)) => name.spaced[from..to].starts_with(word))
  }

  // The TW of TWR1_SPD is only part of the machine's letters, but the CH of CHFLW2 may be all of
  // them.
  run = name.runs.first_where(each => end <= each.end) else panic("letters are in a run")
  if name.number_after(run.end) is some(number)
      and (end == run.end or number < name.runs.size - 1) {
    return none
  }

  name.spaced[start..end]
}

// Returns a run for each numeral. Those with no anchor are taken in order, if the counts agree.
fn Series.partners(
  self,
  description: Description,
  name: Name,
  reading: Reading,
  glossary: Glossary,
  sides: [Sides],
  is_confirmed: Bool,
) -> List<Size?> {
  var partners = List<Size?>(), numerals = List<Size>(), runs = List<Size>()
  for at, numeral in description.numerals {
    run = sides.first_where(each => each.numeral == numeral)?.number
      else anchor(numeral, name, reading)
    partners.push(if partners.has(run) { none } else { run })
    if partners[at] is none and glossary.omitted_number(numeral.family, numeral.value) is none {
      numerals.push(at)
    }
  }

  for at, run in name.runs {
    value = run.number else continue
    if not partners.has(at) and glossary.tag_number(name.stem(at), value) is none { runs.push(at) }
  }

  // A number that never varies, such as the building's, is the likeliest to have no counterpart.
  if runs.size > numerals.size {
    last = runs[runs.size - 1]
    runs.retain(at => @varies(name.stem(at)))

    // Nor does a lone machine's vary, and the 2 of B1_CH_FLW2 mustn't be taken to mean nothing.
    if is_confirmed and runs.is_empty() and numerals is [only] and last == name.runs.size - 1 {
      numeral = description.numerals[only]
      if name.number(last) != numeral.value
          and letters_apart(numeral, description, name, reading) is not none {
        runs.push(last)
      }
    }
  } else if numerals.size > runs.size {
    numerals.retain(at => @has_several(description.numerals[at].family))
  }

  if runs.size == numerals.size {
    for at, numeral in numerals { partners[numeral] = runs[at] }
  }

  partners
}

// Says whether the `other` run is likely to count a machine too, as the 1 does in TWR11_1 and
// EQ1_EQ11, but not in B1_TWR11 or TWR11_SPD1.
fn Series.is_place(self, other: Size, run: Size, name: Name) -> Bool {
  stem = name.stem(other)
  stem == name.stem(run) or (other > run and (stem.is_empty() or @varies(stem)))
}

// Returns a run that's just the digits of several numerals, none of which has a place of its own
// elsewhere.
pub fn Series.joint(
  self,
  description: Description,
  name: Name,
  reading: Reading,
  partners: [Size?],
) -> Joint? {
  anchors = description.numerals.map(numeral => anchor(numeral, name, reading))
  all: List<Size> = List.filled_by(partners.size, at => at)
  for run in 0..name.runs.size {
    owner = partners.find(run)
    if owner is some(at) and description.numerals[at].value == name.number(run) { continue }
    loose = all.filter(at => {
      other = partners[at] else return true
      other == run or (other != anchors[at] and not @is_place(other, run, name))
    })

    // In "Building 1 tower 1-1", TWR11 is sooner the last two.
    choices = loose.sorted_by(at => at < (owner else 0))
    numerals: List<Size> = joining.numerals_in(run, choices, description, name) else continue
    if owner is some(at) and not numerals.has(at) { continue }
    lead = numerals.min_by(at => (anchors[at] != run, at)) else panic("a run has digits")
    return Joint { run, numerals, lead }
  }

  none
}

// Judges again the numbers that may be run together. Only a confirmed machine's are certain, but a
// name that has a point's own digits, with its machine's first, is never ruled out.
fn rejoin(edit numbers: Numbers, description: Description, name: Name, glossary: Glossary) {
  for run, each in name.runs {
    value = each.number else continue
    known = joining.precedent(description.numerals, name.stem(run), value, glossary)
    is_refused = known.is_disputed and known.lesson is none
    if numbers.joint is some(joint) and joint.run == run {
      verdict: Verdict = match known.lesson {
        some(lesson) if not known.is_disputed => :learned(lesson)
        _ if joint.numerals[0] == joint.lead => :joined
        _ if is_refused => :contradicted
        else => :unknown
      }

      for at in joint.numerals { numbers.checks[at].verdict = verdict }
    } else if is_refused {
      // The name is another machine's, so any numeral will do to say so if the run has no partner.
      at = numbers.checks.find_where(check => check.partner == run) else 0
      numbers.checks[at].verdict = :contradicted
    }
  }
}

// An offset carries over from SWT1 to RWT1, but not from a meter's own number to its chiller's.
// Returns the other shifts that are known after this stem, or that fit its numbers as well.
fn Series.rival_shifts(self, family: Str, stem: Str, offset: Int, glossary: Glossary) -> List<Int> {
  scheduled = @by_family[family]
  installed = @by_stem[stem]
  var rivals = glossary.shifts_after(stem).filter(shift => shift != offset)
  plain = line_up(scheduled, installed) else 0
  if plain != offset
      and count_fits(scheduled, installed, plain) >= count_fits(scheduled, installed, offset) {
    rivals.push(plain)
  }

  rivals
}

// Both series are in order.
fn count_fits(scheduled: [Int], installed: [Int], shift: Int) -> Int {
  var fits = 0, next = 0
  for planned in scheduled {
    while next < installed.size and installed[next] - planned < shift { next += 1 }
    if next < installed.size and installed[next] - planned == shift { fits += 1 }
  }

  fits
}

// Judges a number by a family's renumberings. Each holds only after its own stem, and only if no
// other has either of its numbers, as when B1CH01 and B2CH01 are chillers 1 and 2.
fn renumbered(numeral: Numeral, stem: Str, value: Int, glossary: Glossary) -> Verdict {
  var agreeing: Size? = none, is_contradicted = false
  for lesson in glossary.numbering(numeral.family) {
    :renumbering(_, own_stem, from, to) = glossary.lessons[lesson] else continue
    if own_stem != stem { continue }
    if from == numeral.value and to == value {
      agreeing = lesson
    } else if from == numeral.value or to == value {
      is_contradicted = true
    }
  }

  match (agreeing, is_contradicted) {
    (some(lesson), false) => :learned(lesson)
    (none, true) => :contradicted
    else => :unknown
  }
}

// `is_anchored` says that the stem reads, or may read, as the numeral's own machine. If the
// machine's letters are elsewhere in the name, `machine_shifts` has the shifts that are known for
// them.
fn Series.verdict(
  self,
  numeral: Numeral,
  stem: Str,
  value: Int,
  glossary: Glossary,
  is_anchored: Bool,
  machine_shifts: [Int] = [],
) -> Verdict {
  // With no lesson to go by, numbers agree only if they're equal, counted from 0 or tens apart.
  claim if result is :lined_up | :equal {
    (value - numeral.value) % 10 == 0
      or (value == numeral.value - 1 and @by_stem.get(stem) is some(found) and found.first() == 0)
  }

  seen = value - numeral.value
  for lesson in glossary.numbering(numeral.family) {
    match glossary.lessons[lesson] {
      :offset(family, stems, shift) => {
        if stems.all(own => own != stem) and (seen == shift or is_anchored) {
          rivals = @rival_shifts(family, stem, shift, glossary)
          if rivals.any(rival => seen == shift or seen == rival) { return :unknown }
        }

        return if seen == shift { :learned(lesson) } else { :contradicted }
      }
      :renumbering(_, _, _, _) => return renumbered(numeral, stem, value, glossary)
      else => {}
    }
  }

  if glossary.is_joined_stem(stem) { return :unknown }
  scheduled = @by_family[numeral.family]
  installed = @by_stem[stem]
  if line_up(scheduled, installed) is some(shift) {
    // These may be machines that were confirmed under another wording.
    if glossary.shifts_after(stem).any(known => known != shift)
        or machine_shifts.any(known => known != shift) {
      return :unknown
    }

    if not is_customary(shift, installed) {
      return if seen == shift { :in_step } else { :out_of_step }
    }

    return if seen == shift { :lined_up } else { :contradicted }
  }

  if glossary.has_shifted_numbers or scheduled[0] != installed[0] { return :unknown }
  if value == numeral.value { :equal } else { :unequal }
}

// Says whether a name is about another machine, however its letters are read. That's much quicker
// to see than the letters are to read.
pub fn Series.rules_out(self, description: Description, name: Name, glossary: Glossary) -> Bool {
  not joining.is_known(description, name, glossary)
    and description.numerals.any(numeral => @has_only_others(numeral, name, glossary))
}

fn Series.has_only_others(self, numeral: Numeral, name: Name, glossary: Glossary) -> Bool {
  if glossary.omitted_number(numeral.family, numeral.value) is not none { return false }
  machine = machine_word(numeral.family)
  var has_other = false
  for at, run in name.runs {
    value = run.number else continue
    stem = name.stem(at)
    machine_shifts: [Int] = if glossary.ends_with_word(stem, machine) {
      []
    } else {
      glossary.shifts_of(machine)
    }

    verdict = @verdict(numeral, stem, value, glossary, is_anchored: true, machine_shifts)
    if glossary.tag_number(stem, value) is not none and verdict is not :lined_up | :learned(_) {
      continue
    }

    if verdict != :contradicted { return false }
    has_other = true
  }

  has_other
}

// Says whether the glossary can read a name's number as this one. With no lesson to the contrary, a
// number reads as itself.
fn Series.may_read(self, numeral: Numeral, stem: Str, value: Int, glossary: Glossary) -> Bool {
  seen = value - numeral.value
  match @verdict(numeral, stem, value, glossary, is_anchored: true) {
    :learned(_) | :lined_up => true
    :contradicted => seen == 0 and glossary.numbering(numeral.family).is_empty()
    else => seen == 0
      or glossary.has_offset(numeral.family, seen)
      or glossary.shifts_after(stem).has(seen)
  }
}

// Says whether the glossary reads this run as one of the description's numbers. Once CH3 is known
// to be "chiller 3", it isn't the 3 of "chiller 2, see note 3".
pub fn Series.has_number(
  self,
  description: Description,
  name: Name,
  run: Size,
  glossary: Glossary,
) -> Bool {
  if joining.is_known(description, name, glossary) {
    choices: List<Size> = List.filled_by(description.numerals.size, at => at)
    if joining.numerals_in(run, choices, description, name) is not none { return true }
  }

  stem = name.stem(run)
  machines = glossary.machines_after(stem)
  owners = description.numerals.filter(
    numeral => machines.has(machine_word(numeral.family))
      or (description.words.get(numeral.end_word) is some(next) and machines.has(next))
  )
  numerals = if owners.is_empty() { description.numerals[..] } else { owners[..] }
  numerals.any(numeral => @may_read(numeral, stem, name.number(run), glossary))
}

// Judges a group's numbers together, by the order that suits them best.
fn Series.in_any_order(
  self,
  group: Group,
  description: Description,
  name: Name,
  glossary: Glossary,
) -> Verdict {
  var verdicts = Map<(Size, Size), Verdict>()
  for at in group.numerals {
    for run in group.runs {
      verdicts[(at, run)] = @verdict(
        description.numerals[at],
        name.stem(run),
        name.number(run),
        glossary,
        is_anchored: true,
      )
    }
  }

  if group.may_agree((at, run) => verdicts[(at, run)] is :learned(_) | :lined_up | :equal) {
    :unordered
  } else if group.may_agree((at, run) => verdicts[(at, run)] is not :unequal | :contradicted) {
    :unknown
  } else if group.may_agree((at, run) => verdicts[(at, run)] != :contradicted) {
    :unequal
  } else {
    :contradicted
  }
}

// Judges again the numbers that follow the same letters, which were taken in the words' order.
fn Series.reorder(
  self,
  edit numbers: Numbers,
  group: Group,
  description: Description,
  name: Name,
  glossary: Glossary,
) {
  if group.is_symmetric(description, name) { return }
  if group.known_order(description, glossary) is some((lesson, numerals)) {
    numbers.orders.push(lesson)
    for place, at in numerals {
      run = group.runs[place]
      verdict = @verdict(
        description.numerals[at],
        name.stem(run),
        name.number(run),
        glossary,
        is_anchored: true,
      )
      numbers.checks[at] = Check { partner: run, verdict }
    }

    return
  }

  // The numbers alone may still say whose is whose, which matters if the pair is confirmed.
  own = group.own_order(description, name)
  is_placed = own is not none or group.has_one_number(name)
  verdict = @in_any_order(group, description, name, glossary)
  for place, at in own else group.numerals {
    partner: Size? = if own is none { numbers.checks[at].partner } else { group.runs[place] }
    numbers.checks[at] = Check { partner, verdict, is_placed }
  }
}

// The description and the name have to be among those that the series were made from.
pub fn Series.compare(
  self,
  description: Description,
  name: Name,
  reading: Reading,
  glossary: Glossary,
  sides: [Sides] = [],
  is_confirmed: Bool = false,
) -> Numbers {
  var partners = @partners(description, name, reading, glossary, sides, is_confirmed)
  var numbers = Numbers { checks: [], unread_runs: [], tags: [] }
  may_join = joining.is_known(description, name, glossary)
  if may_join and @joint(description, name, reading, partners) is some(joint) {
    for at in joint.numerals {
      partners[at] = if at == joint.lead { joint.run } else { none }
    }

    numbers.joint = joint
  }

  for at, numeral in description.numerals {
    verdict: Verdict = if partners[at] is some(run) {
      is_anchored = anchor(numeral, name, reading) == run
      letters = if is_anchored { none } else { letters_apart(numeral, description, name, reading) }
      elsewhere: List<Int> = if letters is some(apart) {
        glossary.shifts_of(machine_word(numeral.family)) + glossary.shifts_of(apart)
      } else {
        []
      }

      @verdict(numeral, name.stem(run), name.number(run), glossary, is_anchored, elsewhere)
    } else if glossary.omitted_number(numeral.family, numeral.value) is some(lesson) {
      :omitted(lesson)
    } else {
      :unpaired
    }

    is_recurring = partners[at] is some(run) and @recurring.has(placed(name, run))
    numbers.checks.push(Check { partner: partners[at], verdict, is_recurring })
  }

  for at, run in name.runs {
    value = run.number else continue
    if partners.has(at) { continue }
    if glossary.tag_number(name.stem(at), value) is some(lesson) {
      numbers.tags.push(lesson)
    } else {
      numbers.unread_runs.push(at)
    }
  }

  for group in ordering.groups(description, name, reading, partners) {
    @reorder(edit numbers, group, description, name, glossary)
  }

  if may_join { rejoin(edit numbers, description, name, glossary) }
  numbers
}
