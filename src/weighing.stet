// Finds every open link that could be a pair, and weighs the evidence for it.
import parallel
import ./comparing { Parsed }
import ./glossary { Glossary }
import ./ledger { Ledger, Pair }
import ./pieces
import ./points { Link, Plant }
import ./rivalry { Candidate, Evidence }

// Every tag is as good as another, and better than any description. So one that can't be settled is
// still a rival that nothing else can beat.
pub fn by_tag(tag_links: Set<Link>, link: Link) -> Evidence? {
  if not tag_links.has(link) { return none }
  Evidence { is_tag: true, is_complete: false, known_terms: 0 }
}

pub fn by_glossary(parsed: Parsed, link: Link, glossary: Glossary) -> Evidence? {
  // No letters are guessed, so the winners owe nothing to the abbreviations that they'll teach.
  claim before pieces.find(_, _, consulted, guessing, _) {
    guessing == :off and consulted.lessons == glossary.lessons
  }

  if by_tag(parsed.tag_links, link) is some(evidence) { return evidence }
  if parsed.rules_out(link, glossary) { return none }
  comparison = parsed.compare(link, glossary, :by_glossary)
  if comparison.agreement() == :ruled_out { return none }
  Evidence {
    is_complete: comparison.is_certain(),
    known_terms: comparison.terms_read(counts_guesses: false),
  }
}

// A name whose numbering is unknown can't be settled, but it's still a rival.
pub fn by_spelling(parsed: Parsed, link: Link, glossary: Glossary) -> Evidence? {
  if by_tag(parsed.tag_links, link) is some(evidence) { return evidence }
  if parsed.rules_out(link, glossary) { return none }
  spelled = parsed.compare(link, glossary, :by_spelling)
  if not spelled.is_fully_read() or spelled.agreement() is :ruled_out | :unlikely { return none }
  if parsed.borrows_units(link, spelled) { return none }
  Evidence {
    is_complete: parsed.compare(link, glossary, :by_glossary).is_certain(),
    known_terms: spelled.terms_read(counts_guesses: false),
    guessed_letters: spelled.guessed_letters(),
  }
}

// Neither end is in a pair yet, and neither kinds, units nor a rejection rule the link out.
pub spec fn is_open(link: Link, plant: Plant, taken: [Pair]) -> Bool {
  plant.has(link)
    and plant.fit(link) != :incompatible
    and not plant.rejected.has(link)
    and every pair in taken {
      pair.link.point != link.point and pair.link.name != link.name
    }
}

// Returns every open link that has any evidence, and no others.
pub fn open_candidates(ledger: Ledger, weigh: pure fn(Link) -> Evidence?) -> List<Candidate> {
  claim every found in result {
    is_open(found.link, ledger.plant, ledger.pairs) and weigh(found.link) == found.evidence
  }

  claim every link: Link {
    if is_open(link, ledger.plant, ledger.pairs) and weigh(link) is some(evidence) {
      result.has(Candidate { link, evidence })
    }
  }

  open_names = ledger.open_names()
  parallel
    .map(ledger.open_points(), point => candidates_for(point, open_names, ledger.plant, weigh))
    .flat_map(candidates => candidates)
}

fn candidates_for(
  point: Size,
  names: [Size],
  plant: Plant,
  weigh: pure fn(Link) -> Evidence?,
) -> List<Candidate> {
  claim every found in result {
    found.link.point == point
      and names.has(found.link.name)
      and plant.has(found.link)
      and plant.allows(found.link)
      and weigh(found.link) == found.evidence
  }

  claim every name in names {
    link = Link { point, name }
    if plant.has(link) and plant.allows(link) and weigh(link) is some(evidence) {
      result.has(Candidate { link, evidence })
    }
  }

  var candidates = List<Candidate>()
  for name in names {
    link = Link { point, name }
    if plant.allows(link) and weigh(link) is some(evidence) {
      candidates.push(Candidate { link, evidence })
    }
  }

  candidates
}

// No other open point has this name as a candidate.
pub spec fn spells_nothing_else(link: Link, candidates: [Candidate]) -> Bool {
  every other in candidates {
    if other.link.name == link.name { other.link.point == link.point }
  }
}

pub spec fn are_marked(candidates: [Candidate], marked: [Candidate]) -> Bool {
  marked.size == candidates.size and every at in 0..marked.size {
    marked[at].link == candidates[at].link
      and marked[at].evidence == Evidence {
        ..candidates[at].evidence,
        spells_nothing_else: spells_nothing_else(candidates[at].link, candidates),
      }
  }
}

// CHP and CDP both spell "chilled pump", but only CDP can be the condenser's.
pub fn mark_sole_spellings(candidates: [Candidate]) -> List<Candidate> {
  claim are_marked(candidates, result)

  var first_point = Map<Size, Size>(), contested = Set<Size>()
  for at, candidate in candidates {
    invariant every i in 0..at {
      first_point.get(candidates[i].link.name) is some(point)
        and (point == candidates[i].link.point or contested.has(candidates[i].link.name))
    }

    invariant every name, point in first_point {
      any other in candidates { other.link.name == name and other.link.point == point }
    }

    invariant every name in contested {
      first_point.get(name) is some(point)
        and any other in candidates { other.link.name == name and other.link.point != point }
    }

    link = candidate.link
    if first_point.get_or_insert(link.name, link.point) != link.point { contested.add(link.name) }
  }

  candidates.map(each => Candidate {
    link: each.link,
    evidence: Evidence { ..each.evidence, spells_nothing_else: not contested.has(each.link.name) },
  })
}
