// Says why each unpaired point is unpaired: it's in doubt, or it seems never to have been
// installed.
import parallel
import ./comparing { Comparison, Parsed }
import ./glossary { Glossary }
import ./ledger { Ledger }
import ./points { Link, Plant }
import ./strays
import ./units { Fit }

// How a name stands to a point, from the closest to the farthest.
pub table Reason | text: Str {
  ambiguous      | "the name can be read more than one way, or has a rival"
  unsure_fit     | "the name reads well, but its kind or units are uncertain"
  clash          | "the name reads well, but its kind or units are wrong"
  numbering      | "the name reads well, but the numbering is unknown"
  partial        | "only part of the name can be read"
  missing        | "no name resembles it"
}

// `names` has the unpaired names that the reason applies to, with the likeliest first. For a
// missing point, those are the ones that at least aren't ruled out by their kind, units or numbers.
pub data Leftover { point: Size, reason: Reason, names: List<Size> }

// Sorts first the names that have more of the words, or the point's own digits run together, and
// then those with fewer stray letters.
fn distance(comparison: Comparison) -> (Int, Int) {
  joined = comparison.numbers.checks.count(check => check.verdict == :joined)
  (
    -comparison.terms_read(counts_guesses: true) - joined,
    comparison.reading.unread_letters.sum(((start, end)) => end - start),
  )
}

// Says whether the name has something else in place of some of the description's words. That takes
// the glossary, which knows either how the words would be written or what the letters mean.
fn says_otherwise(comparison: Comparison, glossary: Glossary) -> Bool {
  reading = comparison.reading
  if reading.unread_letters.is_empty() or reading.unread_words.is_empty() { return false }
  reading.unread_words.any(word => glossary.is_abbreviated_here(comparison.description.words[word]))
    or reading.unread_letters.any(
      ((start, end)) => glossary.is_abbreviation(comparison.name.spaced[start..end])
    )
}

// At least half of the words and numbers have to be there.
fn is_half_read(comparison: Comparison) -> Bool {
  found = comparison.terms_read(counts_guesses: true)
  found > 0 and 2 * found >= comparison.description.stated_words + comparison.numbers.checks.size
}

// Returns none if the name has nothing to do with the point.
fn reason_for(comparison: Comparison, fit: Fit, glossary: Glossary) -> Reason? {
  agreement = comparison.agreement()
  if agreement is :ruled_out | :unlikely { return none }
  if comparison.is_fully_read() and agreement != :unknown {
    return match fit {
      :compatible => :ambiguous
      :unsure => :unsure_fit
      :incompatible => :clash
    }
  }

  // A name in either order is a candidate, and one that clashes mustn't hide the other.
  is_unordered = comparison.numbers.checks.any(check => check.verdict == :unordered)
  if is_unordered and comparison.is_fully_read() { return :numbering }
  if fit == :incompatible { return none }
  if comparison.reading.is_complete() { return :numbering }
  if is_half_read(comparison) and not says_otherwise(comparison, glossary) {
    :partial
  } else {
    :missing
  }
}

// The name could be the point's pair, and the glossary reads all of it as the point.
fn is_read_whole(link: Link, plant: Plant, parsed: Parsed, glossary: Glossary) -> Bool {
  plant.has(link) and plant.allows(link) and parsed.reads_whole(link, glossary)
}

// Returns the reason and the distance. A name that the glossary reads whole is at least a partial
// match, however little of the description it has, and whatever other machines that mentions.
fn judge(link: Link, plant: Plant, parsed: Parsed, glossary: Glossary) -> (Reason, (Int, Int))? {
  claim if is_read_whole(link, plant, parsed, glossary) {
    result is some((reason, _)) and reason != :missing
  }

  is_whole = is_read_whole(link, plant, parsed, glossary)
  is_ruled_out = parsed.rules_out(link, glossary)
  if is_ruled_out and not is_whole { return none }
  comparison = parsed.compare(link, glossary, :loosely)
  reason = if is_ruled_out { none } else { reason_for(comparison, plant.fit(link), glossary) }
  if is_whole and reason is none | some(:missing) { return (:partial, distance(comparison)) }
  (try reason, distance(comparison))
}

// If the name is read whole, the point is in doubt, and over that name unless another is closer.
spec fn heeds_reading(
  leftover: Leftover,
  name: Size,
  plant: Plant,
  parsed: Parsed,
  glossary: Glossary,
) -> Bool {
  opaque
  if is_read_whole(Link { point: leftover.point, name }, plant, parsed, glossary) {
    leftover.reason != :missing and (leftover.reason != :partial or leftover.names.has(name))
  }
}

fn explain(
  point: Size,
  open_names: [Size],
  ledger: Ledger,
  parsed: Parsed,
  glossary: Glossary,
) -> Leftover {
  claim result.point == point and ledger.plant.rejects_none(point, result.names)
  claim every name in open_names { heeds_reading(result, name, ledger.plant, parsed, glossary) }

  var closest = Reason.missing, found = List<(Size, (Int, Int))>()
  for at, name in open_names {
    invariant every each in found { not ledger.plant.rejected.has(Link { point, name: each.0 }) }
    invariant every done in open_names[..at] {
      if is_read_whole(Link { point, name: done }, ledger.plant, parsed, glossary) {
        closest != :missing and (closest != :partial or any each in found { each.0 == done })
      }
    }

    link = Link { point, name }
    if ledger.plant.rejected.has(link) { continue }
    (reason, rank) = judge(link, ledger.plant, parsed, glossary) else continue
    if Int(reason) < Int(closest) {
      closest = reason
      found.clear()
    }

    if reason == closest { found.push((name, rank)) }
  }

  found.sort_by(((_, key)) => key)
  Leftover { point, reason: closest, names: found.map(((name, _)) => name) }
}

// Puts a point in doubt if a stray reads as it, unless it has a closer name.
fn with_strays(take leftover: Leftover, by_point: Map<Size, List<Size>>) -> Leftover {
  claim result.point == leftover.point
  claim result == leftover or result.reason == :numbering

  found = by_point.get(leftover.point) else return leftover
  if found.is_empty() or Int(leftover.reason) < Int(Reason.numbering) { return leftover }
  closer: List<Size> = if leftover.reason == :numbering { leftover.names } else { [] }
  Leftover { point: leftover.point, reason: :numbering, names: Set.of(closer + found).keys() }
}

// If the name is the point's tag and isn't rejected, the point is in doubt. The name is a candidate
// too, unless its kind or units are wrong.
spec fn heeds_tag(leftover: Leftover, name: Size, plant: Plant, parsed: Parsed) -> Bool {
  link = Link { point: leftover.point, name }
  if parsed.tag_links.has(link) and not plant.rejected.has(link) {
    leftover.reason != :missing and (plant.fit(link) == :incompatible or leftover.names.has(name))
  }
}

// Puts a point in doubt over its tags. One that could be its pair counts for more than any reading,
// but one of the wrong kind or units mustn't hide a tie between other names.
fn with_tags(
  take leftover: Leftover,
  open_names: [Size],
  plant: Plant,
  parsed: Parsed,
) -> Leftover {
  claim result.point == leftover.point
  claim result == leftover or result.reason is not :partial | :missing
  claim if plant.rejects_none(leftover.point, leftover.names) {
    plant.rejects_none(result.point, result.names)
  }

  claim every name in open_names { heeds_tag(result, name, plant, parsed) }

  point = leftover.point
  tags = open_names.filter(name => {
    link = Link { point, name }
    parsed.tag_links.has(link) and not plant.rejected.has(link)
  })

  allowed = tags.filter(name => plant.allows(Link { point, name }))
  if not allowed.is_empty() {
    any_fits = allowed.any(name => plant.fit(Link { point, name }) == :compatible)
    return Leftover {
      point,
      reason: if any_fits { :ambiguous } else { :unsure_fit },
      names: allowed,
    }
  }

  if tags.is_empty() or Int(leftover.reason) < Int(Reason.clash) { return leftover }
  others: List<Size> = if leftover.reason == :clash { leftover.names } else { [] }
  Leftover { point, reason: :clash, names: Set.of(tags + others).keys() }
}

fn account_for(
  point: Size,
  open_names: [Size],
  strays_by_point: Map<Size, List<Size>>,
  ledger: Ledger,
  parsed: Parsed,
  glossary: Glossary,
) -> Leftover {
  proved require every each, names in strays_by_point { ledger.plant.rejects_none(each, names) }
  claim result.point == point and ledger.plant.rejects_none(point, result.names)
  claim every name in open_names { heeds_tag(result, name, ledger.plant, parsed) }
  claim every name in open_names { heeds_reading(result, name, ledger.plant, parsed, glossary) }

  described = with_strays(explain(point, open_names, ledger, parsed, glossary), strays_by_point)
  with_tags(described, open_names, ledger.plant, parsed)
}

// There's one leftover for each point that has no pair, and no other.
pub spec fn explains_all(found: [Leftover], ledger: Ledger) -> Bool {
  found.size + ledger.pairs.size == ledger.plant.schedule.size
    and (every each in found { each.point < ledger.plant.schedule.size })
    and every point in 0..ledger.plant.schedule.size {
      if ledger.is_point_open(point) {
        any each in found { each.point == point }
      }
    }
}

pub fn find(ledger: Ledger, parsed: Parsed) -> List<Leftover> {
  claim result.map(leftover => leftover.point) == ledger.open_points()
  claim explains_all(result, ledger)

  // A name that's rejected for a point is neither its candidate nor "not ruled out".
  claim every leftover in result { ledger.plant.rejects_none(leftover.point, leftover.names) }

  // No point is called never installed while its tag is among the unused names.
  claim every leftover in result {
    every name in ledger.open_names() { heeds_tag(leftover, name, ledger.plant, parsed) }
  }

  // Nor is it while the glossary reads a whole unused name as that point.
  claim every leftover in result {
    every name in ledger.open_names() {
      heeds_reading(leftover, name, ledger.plant, parsed, ledger.glossary())
    }
  }

  glossary = ledger.glossary()
  open_names = ledger.open_names()
  by_point = strays.find(ledger, parsed, glossary)
  parallel.map(
    ledger.open_points(),
    point => account_for(point, open_names, by_point, ledger, parsed, glossary),
  )
}
