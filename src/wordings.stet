// Finds the points that are worded alike but for one word, as "fan status" and "filter status" are.
import ./descriptions { Description }
import ./points { Kind, Plant }
import ./units { Unit }

// Lists points under each set of all their words but one. Points that differ only in their numbers
// are listed once. One that has a rejected name can't speak for the others, so is listed as well.
pub type Wordings { by_other_words: Map<List<Text>, List<Size>> }

fn other_words(description: Description, word: Size) -> List<Text> {
  (description.words[..word] + description.words[word + 1..]).sorted()
}

pub fn Wordings.new(plant: Plant, parsed: [Description]) -> Wordings {
  var by_other_words = Map<List<Text>, List<Size>>(), seen = Set<(List<Text>, Kind, Unit)>()
  with_rejections = Set.of(plant.rejected.map(link => link.point))
  for point, description in parsed {
    key = (copy description.words, plant.schedule[point].kind, copy plant.schedule[point].unit)
    if seen.has(key) { continue }
    if not with_rejections.has(point) { seen.add(key) }
    for word in 0..description.words.size {
      by_other_words.get_or_insert(other_words(description, word), []).push(point)
    }
  }

  Wordings { by_other_words }
}

// Returns the points that have this description's other words, and any word in this one's place.
pub fn Wordings.alike(self, description: Description, word: Size) -> [Size] {
  from self

  @by_other_words[other_words(description, word)]
}
