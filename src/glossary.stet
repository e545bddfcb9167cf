// What has been learned of the installer's habits. All text here is in lower case.

pub type Lesson =
  | abbreviation(letters: Text, words: List<Text>)
  | tag(letters: Text)    // a whole run that stands for nothing in the schedule
  | omission(word: Text)  // a word that names leave out

// Finds lessons by what they're about. Each number is a position in `lessons`.
pub type Glossary {
  pub readonly lessons: List<Lesson> = [],
  pub readonly tags: List<Size> = [],
  by_first_word: Map<Text, List<Size>> = Map(),
  by_omitted_word: Map<Text, Size> = Map(),
}

pub fn Glossary.new(lessons: [Lesson]) -> Glossary {
  var glossary = Glossary { lessons: copy lessons }
  for at, lesson in lessons {
    match lesson {
      :abbreviation(_, words) => glossary.by_first_word.get_or_insert(words[0], []).push(at)
      :tag(_) => glossary.tags.push(at)
      :omission(word) => glossary.by_omitted_word[word] = at
    }
  }

  glossary
}

// Returns the abbreviations of this word, and of the phrases that begin with it.
pub fn Glossary.abbreviations(self, word: Str) -> [Size] {
  found = @by_first_word.get(word) else return []
  found
}

pub fn Glossary.has_abbreviation(self, word: Str) -> Bool {
  @abbreviations(word).any(at => @lessons[at] is :abbreviation(_, words) and words.size == 1)
}

pub fn Glossary.omission(self, word: Str) -> Size? { @by_omitted_word.get(word) }
