// Says why each unpaired point is unpaired: it's in doubt, or it seems never to have been
// installed.
import parallel
import ./comparing { Comparison, Parsed }
import ./glossary { Glossary }
import ./ledger { Ledger }
import ./points { Link, Plant }
import ./strays
import ./units { Fit }

// How a name stands to a point, from the closest to the farthest.
pub table Reason | text: Str {
  ambiguous      | "the name can be read more than one way, or has a rival"
  unsure_fit     | "the name reads well, but its kind or units are uncertain"
  clash          | "the name reads well, but its kind or units are wrong"
  numbering      | "the name reads well, but the numbering is unknown"
  partial        | "only part of the name can be read"
  missing        | "no name resembles it"
}

fn Reason.is_closer_than(self, other: Reason) -> Bool { Int(self) < Int(other) }

// `names` has the unpaired names that the reason applies to, with the likeliest first. For a
// missing point, those are the ones that at least aren't ruled out by their kind, units or numbers.
pub data Leftover { point: Size, reason: Reason, names: List<Size> }

// Sorts first the names that have more of the words, or the point's own digits run together, and
// then those with fewer stray letters.
fn distance(comparison: Comparison) -> (Int, Int) {
  joined = comparison.numbers.checks.count(check => check.verdict == :joined)
  (
    -comparison.terms_read(counts_guesses: true) - joined,
    comparison.reading.unread_letters.sum(((start, end)) => end - start),
  )
}

// Says whether the name has something else in place of some of the description's words. That takes
// the glossary, which knows either how the words would be written or what the letters mean.
fn says_otherwise(comparison: Comparison, glossary: Glossary) -> Bool {
  reading = comparison.reading
  if reading.unread_letters.is_empty() or reading.unread_words.is_empty() { return false }
  reading.unread_words.any(word => glossary.is_abbreviated_here(comparison.description.words[word]))
    or reading.unread_letters.any(
      ((start, end)) => glossary.is_abbreviation(comparison.name.spaced[start..end])
    )
}

// At least half of the words and numbers have to be there.
fn is_half_read(comparison: Comparison) -> Bool {
  found = comparison.terms_read(counts_guesses: true)
  found > 0 and 2 * found >= comparison.description.stated_words + comparison.numbers.checks.size
}

// How much of a point a name has, from the most to the least.
type Likeness =
  | full        // all of its words and numbers
  | unordered   // all of them, if two of the name's numbers are taken in the right order
  | unnumbered  // all of its words, and no number is known to be wrong
  | half
  | slight
  | other_machine

fn likeness(comparison: Comparison, glossary: Glossary) -> Likeness {
  agreement = comparison.agreement()
  if agreement is :ruled_out | :unlikely { return :other_machine }
  if comparison.is_fully_read() {
    if agreement != :unknown { return :full }
    if comparison.numbers.checks.any(check => check.verdict == :unordered) { return :unordered }
  }

  if comparison.reading.is_complete() { return :unnumbered }
  if is_half_read(comparison) and not says_otherwise(comparison, glossary) {
    :half
  } else {
    :slight
  }
}

// Returns none if the name has nothing to do with the point. A name in either order is a candidate
// even if it clashes, so that it doesn't hide the other. One that the glossary reads whole is at
// least a partial match, however little of the description it has, and whatever other machines that
// mentions.
table reason_for(like: Likeness, fit: Fit, is_whole: Bool) -> Reason? {
  :full          | :compatible   | _     => :ambiguous
  :full          | :unsure       | _     => :unsure_fit
  :full          | :incompatible | _     => :clash
  :unordered     | _             | _     => :numbering
  _              | :incompatible | _     => none
  :unnumbered    | _             | _     => :numbering
  :half          | _             | _     => :partial
  _              | _             | true  => :partial
  :slight        | _             | false => :missing
  :other_machine | _             | false => none
}

// The name could be the point's pair, and the glossary reads all of it as the point.
fn is_read_whole(link: Link, plant: Plant, parsed: Parsed, glossary: Glossary) -> Bool {
  plant.has(link) and plant.allows(link) and parsed.reads_whole(link, glossary)
}

// Returns the reason and the distance.
fn judge(link: Link, plant: Plant, parsed: Parsed, glossary: Glossary) -> (Reason, (Int, Int))? {
  claim if is_read_whole(link, plant, parsed, glossary) {
    result is some((reason, _)) and reason != :missing
  }

  is_whole = is_read_whole(link, plant, parsed, glossary)
  is_ruled_out = parsed.rules_out(link, glossary)
  if is_ruled_out and not is_whole { return none }
  comparison = parsed.compare(link, glossary, :loosely)
  like: Likeness = if is_ruled_out { :other_machine } else { likeness(comparison, glossary) }
  (try reason_for(like, plant.fit(link), is_whole), distance(comparison))
}

// If the name is read whole, the point is in doubt, and over that name unless another is closer.
spec fn heeds_reading(
  leftover: Leftover,
  name: Size,
  plant: Plant,
  parsed: Parsed,
  glossary: Glossary,
) -> Bool {
  opaque
  if is_read_whole(Link { point: leftover.point, name }, plant, parsed, glossary) {
    leftover.reason != :missing and (leftover.reason != :partial or leftover.names.has(name))
  }
}

// Returns the closest reason that any name's reading gives, with the names that give it.
fn by_reading(
  point: Size,
  open_names: [Size],
  ledger: Ledger,
  parsed: Parsed,
  glossary: Glossary,
) -> Leftover {
  claim result.point == point and ledger.plant.rejects_none(point, result.names)
  claim every name in open_names { heeds_reading(result, name, ledger.plant, parsed, glossary) }
  claim result.reason == :missing or not result.names.is_empty()

  var closest = Reason.missing, found = List<(Size, (Int, Int))>()
  for at, name in open_names {
    invariant closest == :missing or not found.is_empty()
    invariant every each in found { not ledger.plant.rejected.has(Link { point, name: each.0 }) }
    invariant every done in open_names[..at] {
      if is_read_whole(Link { point, name: done }, ledger.plant, parsed, glossary) {
        closest != :missing and (closest != :partial or any each in found { each.0 == done })
      }
    }

    link = Link { point, name }
    if ledger.plant.rejected.has(link) { continue }
    (reason, rank) = judge(link, ledger.plant, parsed, glossary) else continue
    if reason.is_closer_than(closest) {
      closest = reason
      found.clear()
    }

    if reason == closest { found.push((name, rank)) }
  }

  found.sort_by(((_, key)) => key)
  Leftover { point, reason: closest, names: found.map(((name, _)) => name) }
}

// If the name is the point's tag and isn't rejected, the point is in doubt. The name is a candidate
// too, unless its kind or units are wrong.
spec fn heeds_tag(leftover: Leftover, name: Size, plant: Plant, parsed: Parsed) -> Bool {
  link = Link { point: leftover.point, name }
  if parsed.tag_links.has(link) and not plant.rejected.has(link) {
    leftover.reason != :missing and (plant.fit(link) == :incompatible or leftover.names.has(name))
  }
}

// The closer reason wins. If it's the same one, these names go after those that are there.
fn Leftover.consider(edit self, reason: Reason, take names: List<Size>) {
  if names.is_empty() or @reason.is_closer_than(reason) { return }
  if reason == @reason and not @names.is_empty() {
    @names = Set.of(@names + names).keys()
  } else {
    @reason = reason
    @names = names
  }
}

// Decides a point's reason. A tag that could be its pair counts for more than anything else.
// Otherwise the closest reason wins, so that a tag of the wrong kind or units hides no tie between
// other names, and a stray gives way to a name with the right number.
fn account_for(
  point: Size,
  open_names: [Size],
  strays_by_point: Map<Size, List<Size>>,
  ledger: Ledger,
  parsed: Parsed,
  glossary: Glossary,
) -> Leftover {
  proved require every each, names in strays_by_point { ledger.plant.rejects_none(each, names) }
  claim result.point == point and ledger.plant.rejects_none(point, result.names)
  claim every name in open_names { heeds_tag(result, name, ledger.plant, parsed) }
  claim every name in open_names { heeds_reading(result, name, ledger.plant, parsed, glossary) }

  plant = ledger.plant
  tags = open_names.filter(name => {
    link = Link { point, name }
    parsed.tag_links.has(link) and not plant.rejected.has(link)
  })

  allowed = tags.filter(name => plant.allows(Link { point, name }))
  if not allowed.is_empty() {
    any_fits = allowed.any(name => plant.fit(Link { point, name }) == :compatible)
    return Leftover {
      point,
      reason: if any_fits { :ambiguous } else { :unsure_fit },
      names: allowed,
    }
  }

  described = by_reading(point, open_names, ledger, parsed, glossary)
  var leftover = Leftover { point, reason: :missing, names: [] }
  leftover.consider(:clash, tags)
  leftover.consider(described.reason, described.names)
  if strays_by_point.get(point) is some(found) { leftover.consider(:numbering, found) }
  leftover
}

// There's one leftover for each point that has no pair, and no other.
pub spec fn explains_all(found: [Leftover], ledger: Ledger) -> Bool {
  found.size + ledger.pairs.size == ledger.plant.schedule.size
    and (every each in found { each.point < ledger.plant.schedule.size })
    and every point in 0..ledger.plant.schedule.size {
      if ledger.is_point_open(point) {
        any each in found { each.point == point }
      }
    }
}

pub fn find(ledger: Ledger, parsed: Parsed) -> List<Leftover> {
  claim result.map(leftover => leftover.point) == ledger.open_points()
  claim explains_all(result, ledger)

  // A name that's rejected for a point is neither its candidate nor "not ruled out".
  claim every leftover in result { ledger.plant.rejects_none(leftover.point, leftover.names) }

  // No point is called never installed while its tag is among the unused names.
  claim every leftover in result {
    every name in ledger.open_names() { heeds_tag(leftover, name, ledger.plant, parsed) }
  }

  // Nor is it while the glossary reads a whole unused name as that point.
  claim every leftover in result {
    every name in ledger.open_names() {
      heeds_reading(leftover, name, ledger.plant, parsed, ledger.glossary())
    }
  }

  glossary = ledger.glossary()
  open_names = ledger.open_names()
  by_point = strays.find(ledger, parsed, glossary)
  parallel.map(
    ledger.open_points(),
    point => account_for(point, open_names, by_point, ledger, parsed, glossary),
  )
}
