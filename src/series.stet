// Judges one number in a name against one in a description, by the glossary and by the series of
// numbers that the two lists have.
import ./descriptions { Description, Numeral }
import ./glossary { Glossary, machine_word }
import ./names { Name }

// All the numbers that each family has in the schedule, and each stem in the controller, in order.
// `recurring` has the numbers that follow more than one stem, and whether that's at the names' end.
pub type Series {
  by_family: Map<Text, List<Int>>,
  by_stem: Map<Text, List<Int>>,
  recurring: Set<(Int, Bool)>,
}

fn placed(name: Name, run: Size) -> (Int, Bool) { (name.number(run), run == name.runs.size - 1) }

pub fn Series.new(schedule: [Description], controller: [Name]) -> Series {
  var by_family = Map<Text, List<Int>>(), by_stem = Map<Text, List<Int>>()
  for description in schedule {
    for numeral in description.numerals {
      by_family.get_or_insert(numeral.family, []).push_unique(numeral.value)
    }
  }

  var first_stem = Map<(Int, Bool), Text>(), recurring = Set<(Int, Bool)>()
  for name in controller {
    for at, run in name.runs {
      value = run.number else continue
      stem = name.stem(at)
      by_stem.get_or_insert(stem, []).push_unique(value)
      if first_stem.get_or_insert(placed(name, at), stem) != stem {
        recurring.add(placed(name, at))
      }
    }
  }

  for _, edit values in by_family { values.sort() }
  for _, edit values in by_stem { values.sort() }
  Series { by_family, by_stem, recurring }
}

// Says whether these letters are followed by more than one number in the controller's list.
pub fn Series.varies(self, stem: Str) -> Bool { @by_stem[stem].size > 1 }

// Says whether the schedule has more than one machine of this family.
pub fn Series.has_several(self, family: Str) -> Bool { @by_family[family].size > 1 }

// Says whether other letters have this run's number after them too, in the same part of the name.
pub fn Series.is_recurring(self, name: Name, run: Size) -> Bool {
  @recurring.has(placed(name, run))
}

// Returns the shift that lays one whole series on the other, if there's no other likely story.
// 1-3 against 2-4 may as well be one machine missing and another added, and 1 against 7 is too
// little to go on.
fn line_up(scheduled: [Int], installed: [Int]) -> Int? {
  if scheduled.size != installed.size { return none }
  shift = (try installed.first()) - scheduled[0]
  for at, value in scheduled {
    if installed[at] - value != shift { return none }
  }

  if shift == 0 { return 0 }
  are_apart =
    installed[0] > scheduled[scheduled.size - 1] or installed[installed.size - 1] < scheduled[0]
  if scheduled.size > 1 and (are_apart or (installed[0] == 0 and shift == -1)) {
    shift
  } else {
    none
  }
}

// Installers count from 0, or give each family its own ten. After any other shift, the schedule's
// machines may just as well be new ones that aren't in yet.
fn is_customary(shift: Int, installed: [Int]) -> Bool {
  shift % 10 == 0 or (shift == -1 and installed[0] == 0)
}

// What's known of a scheduled number. `learned` and `omitted` hold a position in the glossary.
pub type Verdict =
  | learned(Size)
  | omitted(Size)
  | lined_up
  | in_step      // the series would line up, but by a shift that takes a confirmed pair
  | out_of_step  // they would, and this number doesn't keep to that shift
  | equal        // the numbers are probably the schedule's own, and this one agrees
  | unequal
  | unordered  // it's one of two after the same letters, which agree if they're in the right order
  // the name's number is this one run together with another, in a way that isn't confirmed
  | joined
  | unknown
  | unpaired
  | contradicted

// An offset carries over from SWT1 to RWT1, but not from a meter's own number to its chiller's.
// Returns the other shifts that are known after this stem, or that fit its numbers as well.
fn Series.rival_shifts(self, family: Str, stem: Str, offset: Int, glossary: Glossary) -> List<Int> {
  scheduled = @by_family[family]
  installed = @by_stem[stem]
  var rivals = glossary.shifts_after(stem).filter(shift => shift != offset)
  plain = line_up(scheduled, installed) else 0
  if plain != offset
      and count_fits(scheduled, installed, plain) >= count_fits(scheduled, installed, offset) {
    rivals.push(plain)
  }

  rivals
}

// Both series are in order.
fn count_fits(scheduled: [Int], installed: [Int], shift: Int) -> Int {
  var fits = 0, next = 0
  for planned in scheduled {
    while next < installed.size and installed[next] - planned < shift { next += 1 }
    if next < installed.size and installed[next] - planned == shift { fits += 1 }
  }

  fits
}

// Judges a number by a family's renumberings. Each holds only after its own stem, and only if no
// other has either of its numbers, as when B1CH01 and B2CH01 are chillers 1 and 2.
fn renumbered(numeral: Numeral, stem: Str, value: Int, glossary: Glossary) -> Verdict {
  var agreeing: Size? = none, is_contradicted = false
  for lesson in glossary.numbering(numeral.family) {
    :renumbering(_, own_stem, from, to) = glossary.lessons[lesson] else continue
    if own_stem != stem { continue }
    if from == numeral.value and to == value {
      agreeing = lesson
    } else if from == numeral.value or to == value {
      is_contradicted = true
    }
  }

  match (agreeing, is_contradicted) {
    (some(lesson), false) => :learned(lesson)
    (none, true) => :contradicted
    else => :unknown
  }
}

// Where a name has the letters for a numeral's machine.
pub type MachineLetters =
  | before_number  // as in CH2_FLW
  | apart(Str)     // as the CH of CH_FLW2 is
  | nowhere
  | unread  // the name hasn't been read yet, so they may be anywhere

// Says whether the machine is known to have some other shift, where its letters aren't the stem.
// The stem's own shifts say nothing of that, since the FLW of CH_FLW2 may be any machine's.
fn MachineLetters.has_other_shift(
  self,
  family: Str,
  stem: Str,
  shift: Int,
  glossary: Glossary,
) -> Bool {
  machine = machine_word(family)
  is_shifted = glossary.shifts_of(machine).any(known => known != shift)
  match self {
    :before_number | :nowhere => false
    :apart(letters) => is_shifted or glossary.shifts_of(letters).any(known => known != shift)
    // With no reading, there are no letters to look up. They're taken to be apart unless the
    // glossary knows the stem as the machine's, since a name that's ruled out is never read.
    :unread => is_shifted and not glossary.ends_with_word(stem, machine)
  }
}

// Judges the `value` that follows `stem` in a name, as the counterpart of this numeral.
pub fn Series.verdict(
  self,
  numeral: Numeral,
  stem: Str,
  value: Int,
  glossary: Glossary,
  letters: MachineLetters = :before_number,
) -> Verdict {
  // With no lesson to go by, numbers agree only if they're equal, counted from 0 or tens apart.
  claim if result is :lined_up | :equal {
    (value - numeral.value) % 10 == 0
      or (value == numeral.value - 1 and @by_stem.get(stem) is some(found) and found.first() == 0)
  }

  seen = value - numeral.value
  for lesson in glossary.numbering(numeral.family) {
    match glossary.lessons[lesson] {
      :offset(family, stems, shift) => {
        may_be_machine = letters is :before_number | :unread
        if stems.all(own => own != stem) and (seen == shift or may_be_machine) {
          rivals = @rival_shifts(family, stem, shift, glossary)
          if rivals.any(rival => seen == shift or seen == rival) { return :unknown }
        }

        return if seen == shift { :learned(lesson) } else { :contradicted }
      }
      :renumbering(_, _, _, _) => return renumbered(numeral, stem, value, glossary)
      else => {}
    }
  }

  if glossary.is_joined_stem(stem) { return :unknown }
  scheduled = @by_family[numeral.family]
  installed = @by_stem[stem]
  if line_up(scheduled, installed) is some(shift) {
    // These may be machines that were confirmed under another wording.
    if glossary.shifts_after(stem).any(known => known != shift)
        or letters.has_other_shift(numeral.family, stem, shift, glossary) {
      return :unknown
    }

    if not is_customary(shift, installed) {
      return if seen == shift { :in_step } else { :out_of_step }
    }

    return if seen == shift { :lined_up } else { :contradicted }
  }

  if glossary.has_shifted_numbers or scheduled[0] != installed[0] { return :unknown }
  if value == numeral.value { :equal } else { :unequal }
}

// Says whether the glossary can read a name's number as this one. With no lesson to the contrary, a
// number reads as itself.
pub fn Series.may_read(self, numeral: Numeral, stem: Str, value: Int, glossary: Glossary) -> Bool {
  seen = value - numeral.value
  match @verdict(numeral, stem, value, glossary) {
    :learned(_) | :lined_up => true
    :contradicted => seen == 0 and glossary.numbering(numeral.family).is_empty()
    else => seen == 0
      or glossary.has_offset(numeral.family, seen)
      or glossary.shifts_after(stem).has(seen)
  }
}
