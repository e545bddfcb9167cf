// Compares a schedule point with a controller name, in both letters and numbers.
import ./descriptions { Description }
import ./glossary { Glossary }
import ./names { Name }
import ./numbering { Numbers, Series }
import ./points { Link, Plant }
import ./reading { Mode, Reading }

// Both lists, taken apart once for all comparisons.
pub type Parsed {
  pub readonly descriptions: List<Description>,
  pub readonly names: List<Name>,
  series: Series,
}

pub fn Parsed.new(plant: Plant) -> Parsed {
  schedule = plant.schedule.map(point => descriptions.parse(point.text))
  controller = plant.controller.map(point => names.cut(point.text))
  Parsed { series: Series(schedule, controller), descriptions: schedule, names: controller }
}

pub data Comparison {
  description: read Description,
  name: read Name,
  reading: Reading,
  numbers: Numbers,
}

pub fn Parsed.compare(self, link: Link, glossary: Glossary, mode: Mode) -> Comparison {
  from self

  description = @descriptions[link.point]
  name = @names[link.name]
  cut = reading.read_as(description, name, glossary, mode)
  numbers = @series.compare(description, name, cut, glossary)
  Comparison { description, name, reading: cut, numbers }
}

// Returns the abbreviations that the reading had to guess, as letters and words.
pub fn Comparison.guesses(self) -> List<(Text, List<Text>)> {
  var guessed = List<(Text, List<Text>)>()
  for piece in @reading.pieces {
    if piece.source == :guess {
      guessed.push((@name.spaced[piece.start..piece.end], @words_at(piece.words)))
    }
  }

  guessed
}

pub fn Comparison.words_at(self, positions: [Size]) -> List<Text> {
  positions.map(at => @description.words[at])
}
