// Works out what settled pairs show about the installer's habits.
import ./comparing { Comparison }
import ./glossary { Lesson }
import ./joining { Joint }
import ./ordering
import ./scopes

// Returns the guessed abbreviations, and a renumbering for each number that's news.
pub fn from_guesses(comparison: Comparison) -> List<Lesson> {
  claim every guess in comparison.guessed_abbreviations() { result.has(guess) }

  var lessons = comparison.guessed_abbreviations()
  for at, check in comparison.numbers.checks {
    run = check.partner else continue
    if comparison.numbers.is_joined(at) { continue }
    if check.verdict is :learned(_)
        or not check.is_placed
        or scopes.find(comparison, at) == :sensor {
      continue
    }

    numeral = comparison.description.numerals[at]
    name = comparison.name
    lessons.push(:renumbering(numeral.family, name.stem(run), numeral.value, name.number(run)))
  }

  lessons
}

// Joins the byte ranges that have only a space between them.
fn stretches(ranges: [(Size, Size)]) -> List<(Size, Size)> {
  var joined = List<(Size, Size)>()
  for (start, end) in ranges {
    if joined.last() is some((_, last_end)) and last_end + 1 == start {
      joined[joined.size - 1].1 = end
    } else {
      joined.push((start, end))
    }
  }

  joined
}

// A confirmed pair is right however it's spelled, so even its unread parts have to mean something.
// Returns none if the name is too opaque to say what, as AI17 is.
fn from_unread_parts(comparison: Comparison) -> List<Lesson>? {
  name = comparison.name
  description = comparison.description
  var lessons = List<Lesson>()
  var letters = copy comparison.reading.unread_letters, words = copy comparison.reading.unread_words

  for run in comparison.numbers.unread_runs {
    lessons.push(:extra_number(name.stem(run), name.number(run)))
    if comparison.has_unread_stem(run) {
      lessons.push(:extra_letters(name.stem(run)))
      letters.retain(((start, _)) => start != name.runs[run - 1].start)
    }
  }

  for at, numeral in description.numerals {
    if scopes.find(comparison, at) == :sensor { return none }
    run = comparison.numbers.checks[at].partner else {
      if not comparison.numbers.is_joined(at) {
        lessons.push(:omitted_number(numeral.family, numeral.value))
      }

      continue
    }

    // The letters before a machine's number name the machine, as EQ does in EQ02.
    family = words.filter(word => numeral.has_word(word))
    if comparison.has_unread_stem(run) and not family.is_empty() {
      lessons.push(:abbreviation(name.stem(run), comparison.words_at(family)))
      letters.retain(((start, _)) => start != name.runs[run - 1].start)
      words.retain(word => not family.has(word))
    }
  }

  // Installers put the site first and the point's function last.
  if stretches(letters).last() is some((start, end)) {
    meant =
      words.filter(word => comparison.sides.all(each => each.may_mean(start, word, description)))
    if not meant.is_empty() {
      lessons.push(:abbreviation(name.spaced[start..end], comparison.words_at(meant)))
      letters.retain(((other, _)) => other < start)
      words.retain(word => not meant.has(word))
    }
  }

  names_function = comparison.reading.pieces.any(
    piece => piece.words.any(word => not description.is_in_family(word))
  )
  if not names_function and words.any(word => not description.is_in_family(word)) { return none }
  for (start, end) in letters { lessons.push(:extra_letters(name.spaced[start..end])) }
  for word in words { lessons.push(:omission(description.words[word])) }
  lessons
}

// Returns what a confirmed pair shows of numbers that follow the same letters.
fn from_groups(comparison: Comparison) -> List<Lesson> {
  checks = comparison.numbers.checks
  partners = comparison.numbers.partners()
  groups = ordering.groups(comparison.description, comparison.name, comparison.reading, partners)
  groups.filter_map(group => {
    check = checks[group.numerals[0]]
    if check.is_placed {
      return group.shown_order(comparison.description, comparison.name)
    }

    // Numbers that agree in some order are no news.
    if check.verdict == :unordered { return none }
    group.unplaced(comparison.description, comparison.name)
  })
}

// The comparison has to come from `confirming.compare`.
pub fn from_confirmed(comparison: Comparison) -> List<Lesson> {
  unread = from_unread_parts(comparison) else return comparison.guessed_abbreviations()
  var lessons = from_guesses(comparison) + from_groups(comparison)
  if comparison.numbers.joint is some(joint) {
    lessons.push(joint.lesson(comparison.description, comparison.name))
  }

  lessons + unread
}

// Returns the lesson for numbers that a confirmed name runs together. The 201 of TT201 is sooner
// the sensor's own.
pub fn from_joint(comparison: Comparison, joint: Joint) -> Lesson? {
  owner = comparison.numbers.checks.find_where(check => check.partner == joint.run)
  if owner is some(at) and scopes.find(comparison, at) == :sensor { return none }
  joint.lesson(comparison.description, comparison.name)
}

// Returns the families for which this confirmed pair shows no offset. If 1-3 face 1-3 and yet 1 is
// 2, machines were more likely swapped than shifted.
pub fn shuffled_families(comparison: Comparison) -> List<Text> {
  var families = List<Text>()
  for at, check in comparison.numbers.checks {
    if check.verdict is :contradicted | :out_of_step or scopes.find(comparison, at) == :machine {
      families.push(comparison.description.numerals[at].family)
    }
  }

  families
}

// Returns the families of an `unplaced` lesson whose numbers their shifts can't give in any order.
fn families_at_odds(lesson: Lesson, shifts: Map<Text, List<Int>>) -> List<Text> {
  :unplaced(_, from, to) = lesson else return []
  var left = copy to
  for label in from {
    some([shift]) = shifts.get(label.family) else continue
    at = left.find_where(value => value - label.number == shift)
      else return from.map(each => each.family)
    _ = left.remove(at)
  }

  []
}

spec fn are_merged(lessons: [Lesson], merged: Map<Lesson, List<Size>>) -> Bool {
  every lesson in lessons { lesson is :renumbering(_, _, _, _) or merged.has(lesson) }
}

spec fn are_teachers(cites: [Size], taught: [(Size, List<Lesson>)]) -> Bool {
  cites.size > 0 and every cite in cites {
    any each in taught { each.0 == cite }
  }
}

// Merges what the pairs of one round taught, and lists the pairs behind each lesson. A family's
// renumberings become an offset if they all have the same one, unless it's shuffled.
pub fn merge(taught: [(Size, List<Lesson>)], shuffled: [Text]) -> Map<Lesson, List<Size>> {
  claim every each in taught { are_merged(each.1, result) }
  claim every _, cites in result { are_teachers(cites, taught) }

  var shifts = Map<Text, List<Int>>(), stems = Map<Text, List<Text>>()
  for (_, lessons) in taught {
    for lesson in lessons {
      if lesson is :renumbering(family, stem, from, to) {
        shifts.get_or_insert(family, []).push_unique(to - from)
        stems.get_or_insert(family, []).push_unique(stem)
      }
    }
  }

  irregular =
    shuffled + taught.flat_map(each => each.1.flat_map(lesson => families_at_odds(lesson, shifts)))
  var merged = Map<Lesson, List<Size>>()
  for at, (pair, lessons) in taught {
    invariant every each in taught[..at] { are_merged(each.1, merged) }
    invariant every _, cites in merged { are_teachers(cites, taught) }

    for done, lesson in lessons {
      invariant every each in taught[..at] { are_merged(each.1, merged) }
      invariant every _, cites in merged { are_teachers(cites, taught) }
      invariant are_merged(lessons[..done], merged)

      general = match lesson {
        :renumbering(family, _, from, to)
          if shifts[family].size == 1 and not irregular.has(family) =>
            Lesson.offset(family, stems[family], to - from)
        else => lesson
      }

      merged.get_or_insert(general, []).push_unique(pair)
    }
  }

  merged
}
