// Tells families with look-alike initials apart. CWP spells CHWP, but not in a plant that has a
// CWP.
import ./descriptions { Description }
import ./glossary { Glossary }
import ./names { Name }
import ./reading { Mode }

// Each family's own words, and all the letters that the controller puts before a number.
pub type Families { words: Map<Text, Description>, stems: Map<Text, Name> }

pub fn Families.new(schedule: [Description], controller: [Name]) -> Families {
  var words = Map<Text, Description>(), stems = Map<Text, Name>()
  for description in schedule {
    for numeral in description.numerals {
      if numeral.first_word == numeral.end_word { continue }
      _ = words.get_or_insert_by(numeral.family, () => descriptions.parse(numeral.family))
    }
  }

  for name in controller {
    for at, run in name.runs {
      stem = name.stem(at)
      if run.number is none or stem.is_empty() { continue }
      _ = stems.get_or_insert_by(stem, () => names.cut(stem))
    }
  }

  Families { words, stems }
}

fn reads_as(stem: Name, words: Description, glossary: Glossary, mode: Mode) -> Bool {
  reading.read_as(words, stem, glossary, mode).is_complete()
}

// Says whether these letters are known to be another family's, or spell one that has none yet.
pub fn Families.has_other_owner(self, letters: Str, family: Str, glossary: Glossary) -> Bool {
  stem = @stems.get(letters) else return false
  for other, words in @words {
    if other == family { continue }
    if reads_as(stem, words, glossary, :by_glossary) { return true }
    if reads_as(stem, words, glossary, :by_spelling)
        and not @stems.any((_, own) => reads_as(own, words, glossary, :by_glossary)) {
      return true
    }
  }

  false
}
