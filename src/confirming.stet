// Reads the pairs that the engineer confirmed. They're known to be right, so they may show more
// than any other pair, but there's no learned glossary yet to read them by.
import ./comparing { Comparison, Parsed }
import ./glossary { Glossary, Lesson }
import ./joining
import ./points { Link }
import ./reading { Mode }
import ./series { Series }
import ./teaching

// Says whether this later run could have the machine's number, as the 02 of B1BLR02SWT could if the
// 1 is the site's. It varies, and follows unread letters that have the site's letters in them.
fn may_count_machines(run: Size, site: Size, plain: Comparison, series: Series) -> Bool {
  stem = plain.name.stem(run)
  run > site
    and plain.has_unread_stem(run)
    and stem.contains(plain.name.stem(site))
    and series.varies(stem)
}

// Returns the 1 of B1BLR02SWT if it was taken for a boiler's number, but is the site's. Most names
// have it and it never varies, while the boilers' numbers do.
fn mistaken_site_number(plain: Comparison, parsed: Parsed) -> Size? {
  name = plain.name
  series = parsed.series
  for at, numeral in plain.description.numerals {
    site = plain.numbers.checks[at].partner else continue
    stem = name.stem(site)
    if stem.is_empty() or series.varies(stem) or not series.has_several(numeral.family) { continue }
    if plain.numbers.unread_runs.any(run => may_count_machines(run, site, plain, series))
        and parsed.most_names_begin_with(name.spaced[..name.runs[site].end]) {
      return site
    }
  }

  none
}

// `known` has only the given meanings, and any layouts that the confirmed pairs show.
pub fn compare(link: Link, parsed: Parsed, known: Glossary = Glossary([])) -> Comparison {
  from parsed

  // The pair may show a short abbreviation of a word that was given another.
  mode = Mode.by_any_spelling
  description = parsed.descriptions[link.point]
  name = parsed.names[link.name]
  whole = reading.read_as(description, name, known, mode)
  var plain = parsed.compare_as_read(description, name, whole, known, is_confirmed: true)
  if mistaken_site_number(plain, parsed) is some(site) {
    // A later number varies here, so there's no call to take a fixed one for a lone machine's.
    site_end = name.runs[site].end
    rest = reading.read_allowing(description, name, known, mode, piece => piece.start > site_end)
    plain = parsed.compare_as_read(description, name, rest, known, is_confirmed: false)
  }

  parsed.keep_to_sides(plain, known, mode, is_confirmed: true)
}

// One confirmed pair may show the order that another has to be read in, or that its own numbers are
// run together.
pub fn shown_layouts(confirmed: [Link], parsed: Parsed, given: Glossary) -> List<Lesson> {
  var found = Set<Lesson>()
  for link in confirmed {
    if parsed.descriptions[link.point].numerals.size < 2 { continue }
    comparison = compare(link, parsed, given)
    found.extend(teaching.from_confirmed(comparison).filter(lesson => lesson is :order(_, _)))

    // The comparison has no joint, since that's looked for only once the glossary knows of one.
    Comparison { description, name, reading: cut, numbers, .. } = comparison
    joint = joining.find(parsed.series, description, name, cut, numbers.partners()) else continue
    if teaching.from_joint(comparison, joint) is some(lesson) { found.add(lesson) }
  }

  found.keys()
}
