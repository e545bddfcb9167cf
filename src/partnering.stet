// Works out which of a name's numbers is the counterpart, or partner, of each of a description's.
import ./anchors
import ./descriptions { Description }
import ./glossary { Glossary }
import ./names { Name }
import ./reading { Reading }
import ./series { Series }
import ./sides { Sides }

// Returns a run for each numeral. Those with no anchor are taken in order, if the counts agree.
// `is_confirmed` says that the engineer confirmed the pair.
pub fn find(
  series: Series,
  description: Description,
  name: Name,
  reading: Reading,
  glossary: Glossary,
  sides: [Sides] = [],
  is_confirmed: Bool = false,
) -> List<Size?> {
  var partners = List<Size?>(), numerals = List<Size>(), runs = List<Size>()
  for at, numeral in description.numerals {
    run = sides.first_where(each => each.numeral == numeral)?.number
      else anchors.find(numeral, name, reading)
    partners.push(if partners.has(run) { none } else { run })
    if partners[at] is none and glossary.omitted_number(numeral.family, numeral.value) is none {
      numerals.push(at)
    }
  }

  for at, run in name.runs {
    value = run.number else continue
    if not partners.has(at) and glossary.extra_number(name.stem(at), value) is none {
      runs.push(at)
    }
  }

  // A number that never varies, such as the building's, is the likeliest to have no counterpart.
  if runs.size > numerals.size {
    last = runs[runs.size - 1]
    runs.retain(at => series.varies(name.stem(at)))

    // Nor does a lone machine's vary, and the 2 of B1_CH_FLW2 mustn't be taken to mean nothing.
    if is_confirmed and runs.is_empty() and numerals is [only] and last == name.runs.size - 1 {
      numeral = description.numerals[only]
      if name.number(last) != numeral.value
          and anchors.letters_apart(numeral, description, name, reading) is not none {
        runs.push(last)
      }
    }
  } else if numerals.size > runs.size {
    numerals.retain(at => series.has_several(description.numerals[at].family))
  }

  if runs.size == numerals.size {
    for at, numeral in numerals { partners[numeral] = runs[at] }
  }

  partners
}
