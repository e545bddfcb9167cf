// What has been given or learned of the installer's habits. All text here is in lower case.
import ./descriptions { Label }

// A stem is the letters that a number follows in a name, as the "ch" of CH02.
pub type Lesson =
  | abbreviation(letters: Text, words: List<Text>)
  | extra_letters(letters: Text)  // a whole run that stands for nothing in the schedule
  | omission(word: Text)  // a word that names leave out
  | offset(family: Text, stems: List<Text>, shift: Int)  // names have the number plus `shift`
  | renumbering(family: Text, stem: Text, from: Int, to: Int)  // where no one offset fits
  | omitted_number(family: Text, value: Int)  // a number that names leave out
  | extra_number(stem: Text, value: Int)  // a number that stands for nothing, as the 1 of B1 may
  | order(stem: Text, families: List<Text>)  // whose numbers follow the same letters, from the left
  | unplaced(stem: Text, from: List<Label>, to: List<Int>)  // such numbers, in no known order
  | joined(stem: Text, from: List<Label>, to: Int)  // one machine's numbers, run together

// Finds lessons by what they're about. Each number is a position in `lessons`.
pub type Glossary {
  pub readonly lessons: List<Lesson> = [],
  pub readonly extra_letters: List<Size> = [],
  pub readonly joined: List<Size> = [],
  pub readonly has_shifted_numbers: Bool,  // some family is numbered differently from the schedule
  abbreviated_here: Set<Text> = Set(),     // the words whose abbreviation some name has
  by_first_word: Map<Text, List<Size>> = Map(),
  by_omitted_word: Map<Text, Size> = Map(),
  by_family: Map<Text, List<Size>> = Map(),
  by_stem: Map<Text, List<Size>> = Map(),
  shifts_by_stem: Map<Text, List<Int>> = Map(),
  shifts_by_machine: Map<Text, List<Int>> = Map(),
  machines_by_stem: Map<Text, List<Text>> = Map(),
  joined_families: Set<Text> = Set(),
  joined_stems: Set<Text> = Set(),
}

// Returns the word that a family's numbers follow, as "pump" is for "water pump".
pub fn machine_word(family: Str) -> Str { family.cut_last(' ').1 else family }

fn Glossary.add_shift(edit self, family: Str, stem: Str, shift: Int) {
  @shifts_by_stem.get_or_insert(stem, []).push(shift)
  @shifts_by_machine.get_or_insert(machine_word(family), []).push_unique(shift)
  @machines_by_stem.get_or_insert(stem, []).push_unique(machine_word(family))
}

pub fn Glossary.new(lessons: [Lesson]) -> Glossary { Glossary.noting_absent(lessons, _ => false) }

// `is_absent` says whether the lesson at a position is a given abbreviation whose letters no name
// has.
pub fn Glossary.noting_absent(lessons: [Lesson], is_absent: fn(Size) -> Bool) -> Glossary {
  has_shifted_numbers = lessons.any(
    lesson => (lesson is :offset(_, _, shift) and shift != 0)
      or lesson is :renumbering(_, _, _, _) | :unplaced(_, _, _) | :joined(_, _, _)
  )
  var glossary = Glossary { lessons: copy lessons, has_shifted_numbers }
  for at, lesson in lessons {
    match lesson {
      :abbreviation(_, words) => {
        glossary.by_first_word.get_or_insert(words[0], []).push(at)
        if words is [word] and not is_absent(at) { glossary.abbreviated_here.add(word) }
      }
      :extra_letters(_) => glossary.extra_letters.push(at)
      :omission(word) => glossary.by_omitted_word[word] = at
      :offset(family, stems, shift) => {
        glossary.by_family.get_or_insert(family, []).push(at)
        for stem in stems { glossary.add_shift(family, stem, shift) }
      }
      :renumbering(family, stem, from, to) => {
        glossary.by_family.get_or_insert(family, []).push(at)
        glossary.add_shift(family, stem, to - from)
      }
      :omitted_number(family, _) => glossary.by_family.get_or_insert(family, []).push(at)
      :extra_number(stem, _) | :order(stem, _) => glossary.by_stem.get_or_insert(stem, []).push(at)
      :unplaced(stem, from, to) => for label in from {
        glossary.shifts_by_stem.get_or_insert(stem, [])
          .append(to.map(value => value - label.number))
      }
      :joined(stem, from, _) => {
        glossary.joined.push(at)
        glossary.joined_stems.add(stem)
        for label in from { glossary.joined_families.add(label.family) }
      }
    }
  }

  for at, lesson in lessons {
    :abbreviation(letters, words) = lesson else continue
    shifts = copy glossary.shifts_of(words[words.size - 1])
    if not shifts.is_empty() and not is_absent(at) {
      glossary.shifts_by_machine.get_or_insert(letters, []).append(shifts)
    }
  }

  glossary
}

// Returns the abbreviations of this word, and of the phrases that begin with it.
pub fn Glossary.abbreviations(self, word: Str) -> [Size] {
  found = @by_first_word.get(word) else return []
  found
}

// Leaves out a given abbreviation that no name has, which may be from another site.
pub fn Glossary.is_abbreviated_here(self, word: Str) -> Bool { @abbreviated_here.has(word) }

pub fn Glossary.is_abbreviation(self, text: Str) -> Bool {
  @lessons.any(lesson => lesson is :abbreviation(letters, _) and letters == text)
}

// Says whether these letters end with the word, or with an abbreviation of it.
pub fn Glossary.ends_with_word(self, text: Str, word: Str) -> Bool {
  text.ends_with(word)
    or @abbreviations(word)
      .any(at => @lessons[at] is :abbreviation(letters, _) and text.ends_with(letters))
}

pub fn Glossary.omission(self, word: Str) -> Size? { @by_omitted_word.get(word) }

// Returns the lessons about how a family is numbered.
pub fn Glossary.numbering(self, family: Str) -> [Size] {
  found = @by_family.get(family) else return []
  found
}

// Returns the lessons about the numbers after these letters that belong to no one family.
pub fn Glossary.after_stem(self, stem: Str) -> [Size] {
  found = @by_stem.get(stem) else return []
  found
}

// Returns the shifts that are known or suspected of the numbers after these letters, in any family.
pub fn Glossary.shifts_after(self, stem: Str) -> [Int] {
  found = @shifts_by_stem.get(stem) else return []
  found
}

// Returns the shifts of the families that end with this word, or with one that these letters stand
// for.
pub fn Glossary.shifts_of(self, machine: Str) -> [Int] {
  found = @shifts_by_machine.get(machine) else return []
  found
}

// Returns the words for the machines whose numbers are known to follow these letters.
pub fn Glossary.machines_after(self, stem: Str) -> [Text] {
  found = @machines_by_stem.get(stem) else return []
  found
}

pub fn Glossary.is_joined_family(self, family: Str) -> Bool { @joined_families.has(family) }

pub fn Glossary.is_joined_stem(self, stem: Str) -> Bool { @joined_stems.has(stem) }

pub fn Glossary.has_offset(self, family: Str, shift: Int) -> Bool {
  @numbering(family).any(at => @lessons[at] is :offset(_, _, known) and known == shift)
}

pub fn Glossary.omitted_number(self, family: Str, value: Int) -> Size? {
  @numbering(family)
    .first_where(at => @lessons[at] is :omitted_number(_, omitted) and omitted == value)
}

pub fn Glossary.extra_number(self, stem: Str, value: Int) -> Size? {
  @after_stem(stem).first_where(at => @lessons[at] is :extra_number(_, extra) and extra == value)
}
