// Finds the controller names that are just a point's tag on the drawings, which is its id.
import unicode
import ./points { Link, Plant }

// The last two are Unicode's own hyphen and the non-breaking one.
fn is_ignored(char: Char) -> Bool {
  char.is_space() or char is '_' | '.' | '-' | '\u{2010}' | '\u{2011}'
}

// `splits` has the places in `plain` where a separator stood between two digits.
data Spelling { plain: Text = "", splits: List<Size> = [] }

fn spell(text: Str) -> Spelling {
  var spelling = Spelling {}
  for part in unicode.split_where(unicode.fold_simple(text), is_ignored) {
    if spelling.plain.bytes.last() is some('0'..='9') and part.get(0) is some('0'..='9') {
      spelling.splits.push(spelling.plain.size)
    }

    spelling.plain.add(part)
  }

  spelling
}

// TT111 may be TT-1-11, but TT_11_1 isn't.
fn are_split_alike(a: Spelling, b: Spelling) -> Bool {
  a.splits.is_empty() or b.splits.is_empty() or a.splits == b.splits
}

fn counts_as_tag(id: Str) -> Bool {
  id.chars.any(unicode.is_letter) and id.chars.any(char => char.is_digit())
}

// Returns each link whose name is its point's tag, whole or after a site code that the engineer
// named. Kinds, units and rejections have no part in this.
pub fn find(plant: Plant) -> Set<Link> {
  var by_tag = Map<Text, List<Size>>(), found = Set<Link>()
  ids = plant.schedule.map(point => spell(point.id))
  for at, point in plant.schedule {
    if counts_as_tag(point.id) { by_tag.get_or_insert(ids[at].plain, []).push(at) }
  }

  for name, listed in plant.controller {
    for spelling in [spell(listed.id), spell(listed.text)] {
      tagged = by_tag.get(spelling.plain) else continue
      for point in tagged {
        if are_split_alike(ids[point], spelling) { found.add(Link { point, name }) }
      }
    }
  }

  found
}
