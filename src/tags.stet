// Finds the controller names that are just a point's tag on the drawings, which is its id.
import unicode
import ./points { Link, Plant }

// The last two are Unicode's own hyphen and the non-breaking one.
fn is_ignored(char: Char) -> Bool {
  char.is_space() or char is '_' | '.' | '-' | '\u{2010}' | '\u{2011}'
}

fn plain(text: Str) -> Text {
  unicode.split_where(unicode.fold_simple(text), is_ignored).join("")
}

fn counts_as_tag(id: Str) -> Bool {
  id.chars.any(unicode.is_letter) and id.chars.any(char => char.is_digit())
}

// Returns each link whose name is its point's tag, whole or after a site code that the engineer
// named. Kinds, units and rejections have no part in this.
pub fn find(plant: Plant) -> Set<Link> {
  var by_tag = Map<Text, List<Size>>(), found = Set<Link>()
  for at, point in plant.schedule {
    if counts_as_tag(point.id) { by_tag.get_or_insert(plain(point.id), []).push(at) }
  }

  for name, listed in plant.controller {
    for spelling in [plain(listed.id), plain(listed.text)] {
      tagged = by_tag.get(spelling) else continue
      for point in tagged { found.add(Link { point, name }) }
    }
  }

  found
}
