// Says what it takes for a pair to be picked fairly, in terms of the finished ledger alone.
// matching.settle_all proves it of every pair that the engineer didn't confirm.
import ./comparing { Parsed }
import ./glossary { Lesson }
import ./ledger { Entry, Ledger, Pair, is_known }
import ./points { Link, Plant }
import ./rivalry { Candidate, Evidence, competes }
import ./weighing { is_open }

pub fn known_evidence(link: Link, parsed: Parsed, known: [Entry]) -> Evidence? {
  weighing.by_glossary(parsed, link, ledger.glossary_of(known))
}

pub fn spelled_evidence(link: Link, parsed: Parsed, known: [Entry]) -> Evidence? {
  weighing.by_spelling(parsed, link, ledger.glossary_of(known))
}

pub fn guesses(link: Link, parsed: Parsed, known: [Entry]) -> List<Lesson>? {
  parsed.compare(link, ledger.glossary_of(known), :by_spelling).guessed_abbreviations()
}

// Whatever was guessed in checking the pair's spelling is now among the known entries.
pub spec fn is_absorbed(pair: Pair, parsed: Parsed, known: [Entry]) -> Bool {
  pair.basis is :confirmed | :tagged
    or (pair.lessons_known <= known.size
      and guesses(pair.link, parsed, known[..pair.lessons_known]) is some(guessed)
      and every guess in guessed { is_known(guess, known) })
}

pub spec fn are_absorbed(pairs: [Pair], parsed: Parsed, known: [Entry]) -> Bool {
  every pair in pairs { is_absorbed(pair, parsed, known) }
}

// The name is the point's tag, and no open rival is a tag too.
pub spec fn is_only_tag(link: Link, plant: Plant, tag_links: Set<Link>, taken: [Pair]) -> Bool {
  tag_links.has(link) and every rival in tag_links {
    if competes(rival, link) and is_open(rival, plant, taken) { rival == link }
  }
}

// With only the known entries and no guess, the link has more evidence than every open rival.
pub spec fn is_singled_out(
  link: Link,
  plant: Plant,
  parsed: Parsed,
  taken: [Pair],
  known: [Entry],
) -> Bool {
  opaque
  known_evidence(link, parsed, known) is some(own) and every rival: Link {
    if rival != link
        and competes(rival, link)
        and is_open(rival, plant, taken)
        and known_evidence(rival, parsed, known) is some(other) {
      other < own
    }
  }
}

spec fn spells_one_point(
  link: Link,
  plant: Plant,
  parsed: Parsed,
  taken: [Pair],
  known: [Entry],
) -> Bool {
  every other: Link {
    if other.name == link.name
        and is_open(other, plant, taken)
        and spelled_evidence(other, parsed, known) is not none {
      other == link
    }
  }
}

// The link is spelled better than every rival that the `earlier` pairs left open. Of two names that
// are spelled as well, the better is one that spelled no other point once the rounds had `taken`
// theirs.
pub spec fn is_best_spelling(
  link: Link,
  plant: Plant,
  parsed: Parsed,
  taken: [Pair],
  earlier: [Pair],
  known: [Entry],
) -> Bool {
  opaque
  spelled_evidence(link, parsed, known) is some(own) and every rival: Link {
    if rival != link
        and competes(rival, link)
        and is_open(rival, plant, earlier)
        and spelled_evidence(rival, parsed, known) is some(other) {
      other < own
        or (other == own
          and spells_one_point(link, plant, parsed, taken, known)
          and not spells_one_point(rival, plant, parsed, taken, known))
    }
  }
}

pub spec fn is_fair(
  at: Int,
  plant: Plant,
  parsed: Parsed,
  pairs: [Pair],
  entries: [Entry],
) -> Bool {
  if not (0 <= at < pairs.size) { return false }
  pair = pairs[at]
  if pair.pairs_known > at or pair.lessons_known > entries.size { return false }
  taken = pairs[..pair.pairs_known]
  known = entries[..pair.lessons_known]
  if (pair.basis == :tagged) != parsed.tag_links.has(pair.link) { return false }
  match pair.basis {
    :confirmed => false
    :tagged => is_only_tag(pair.link, plant, parsed.tag_links, taken) and pair.relies_on.is_empty()
    :deduced(_) =>
      is_singled_out(pair.link, plant, parsed, taken, known) and are_absorbed(taken, parsed, known)
    :spelled(_) => is_best_spelling(pair.link, plant, parsed, taken, pairs[..at], known)
  }
}

pub spec fn are_fair(
  from: Int,
  plant: Plant,
  parsed: Parsed,
  pairs: [Pair],
  entries: [Entry],
) -> Bool {
  every at in from..pairs.size { is_fair(at, plant, parsed, pairs, entries) }
}

// The pair was the engineer's, or was singled out by a glossary that lacked the lesson. Nor was the
// lesson guessed for any of the pairs that had taken its rivals away.
pub spec fn owes_nothing_to(lesson: Lesson, at: Int, settled: Ledger, parsed: Parsed) -> Bool {
  if not (0 <= at < settled.pairs.size) { return false }
  if at < settled.confirmed.size { return true }
  pair = settled.pairs[at]
  if pair.pairs_known > at { return false }
  taken = settled.pairs[..pair.pairs_known]
  known = settled.entries[..pair.lessons_known]
  not is_known(lesson, known)
    and is_singled_out(pair.link, settled.plant, parsed, taken, known)
    and every other in taken {
      other.basis is :confirmed | :tagged
        or (other.lessons_known <= known.size
          and guesses(other.link, parsed, known[..other.lessons_known]) is some(guessed)
          and not guessed.has(lesson))
    }
}

pub proof fn citations_owe_nothing(settled: Ledger, parsed: Parsed) {
  require are_fair(settled.confirmed.size, settled.plant, parsed, settled.pairs, settled.entries)
  claim every entry in settled.entries {
    every cite in entry.cites { owes_nothing_to(entry.lesson, cite, settled, parsed) }
  }
}

// Once the confirmed pairs have left a tag open, its point and its name go to nothing but each
// other. So of two tags that compete, neither is paired.
pub spec fn tags_prevail(settled: Ledger, parsed: Parsed) -> Bool {
  every tag in parsed.tag_links {
    if is_open(tag, settled.plant, settled.pairs[..settled.confirmed.size]) {
      every pair in settled.pairs {
        if competes(pair.link, tag) { pair.link == tag and pair.basis == :tagged }
      }
    }
  }
}

pub proof fn fair_pairs_yield_to_tags(settled: Ledger, parsed: Parsed) {
  require are_fair(settled.confirmed.size, settled.plant, parsed, settled.pairs, settled.entries)
  claim tags_prevail(settled, parsed)

  prove every tag in parsed.tag_links {
    if is_open(tag, settled.plant, settled.pairs[..settled.confirmed.size]) {
      yield_to(tag, settled.pairs, settled.pairs.size)
    }
  } by {
    first_pairs_yield(tag, settled.pairs.size, settled, parsed)
  }
}

spec fn yield_to(tag: Link, pairs: [Pair], end: Int) -> Bool {
  every at in 0..end {
    if competes(pairs[at].link, tag) { pairs[at].link == tag and pairs[at].basis == :tagged }
  }
}

proof fn first_pairs_yield(tag: Link, end: Int, settled: Ledger, parsed: Parsed) {
  require are_fair(settled.confirmed.size, settled.plant, parsed, settled.pairs, settled.entries)
  require parsed.tag_links.has(tag) and 0 <= end <= settled.pairs.size
  require is_open(tag, settled.plant, settled.pairs[..settled.confirmed.size])
  claim yield_to(tag, settled.pairs, end)
  decreases end

  // The first pair to compete with the tag was picked while the tag was still an open rival.
  if end <= settled.confirmed.size { return }
  first_pairs_yield(tag, end - 1, settled, parsed)
  pair = settled.pairs[end - 1]
  if not competes(pair.link, tag) { return }
  earlier = settled.pairs[..end - 1]
  taken = settled.pairs[..pair.pairs_known]
  known = settled.entries[..pair.lessons_known]
  no_reading_beats_a_tag(pair.link, tag, settled.plant, parsed, taken, earlier, known)
}

proof fn no_reading_beats_a_tag(
  link: Link,
  tag: Link,
  plant: Plant,
  parsed: Parsed,
  taken: [Pair],
  earlier: [Pair],
  known: [Entry],
) {
  require parsed.tag_links.has(tag) and competes(link, tag)
  require is_open(tag, plant, taken) and is_open(tag, plant, earlier)
  claim if not parsed.tag_links.has(link) { not is_singled_out(link, plant, parsed, taken, known) }
  claim if not parsed.tag_links.has(link) {
    not is_best_spelling(link, plant, parsed, taken, earlier, known)
  }
}

pub proof fn stay_absorbed(pairs: [Pair], parsed: Parsed, known: [Entry], later: [Entry]) {
  require are_absorbed(pairs, parsed, known) and known.is_prefix_of(later)
  claim are_absorbed(pairs, parsed, later)
}

pub proof fn stay_fair(
  from: Int,
  plant: Plant,
  parsed: Parsed,
  pairs: [Pair],
  entries: [Entry],
  later_pairs: [Pair],
  later_entries: [Entry],
) {
  require are_fair(from, plant, parsed, pairs, entries)
  require pairs.is_prefix_of(later_pairs) and entries.is_prefix_of(later_entries)
  claim every at in from..pairs.size { is_fair(at, plant, parsed, later_pairs, later_entries) }
}

pub proof fn winner_is_best_spelling(
  turn: Int,
  winners: [Candidate],
  found: [Candidate],
  marked: [Candidate],
  plant: Plant,
  parsed: Parsed,
  taken: [Pair],
  earlier: [Pair],
  known: [Entry],
) {
  require every each in found {
    is_open(each.link, plant, taken)
      and spelled_evidence(each.link, parsed, known) == each.evidence
      and not each.evidence.spells_nothing_else
  }

  require every link: Link {
    if is_open(link, plant, taken) and spelled_evidence(link, parsed, known) is some(evidence) {
      found.has(Candidate { link, evidence })
    }
  }

  require weighing.are_marked(found, marked)
  require 0 <= turn < winners.size
    and marked.has(winners[turn])
    and rivalry.wins_after(winners[turn], winners[..turn], marked)
  require taken.is_prefix_of(earlier) and earlier.size == taken.size + turn
  require every done in 0..turn { earlier[taken.size + done].link == winners[done].link }
  claim is_best_spelling(winners[turn].link, plant, parsed, taken, earlier, known)

  // The mark on a candidate means what the tie-break in `is_best_spelling` does.
  prove every link: Link {
    weighing.spells_nothing_else(link, found) == spells_one_point(link, plant, parsed, taken, known)
  }

  prove every link: Link {
    if is_open(link, plant, earlier) {
      is_open(link, plant, taken) and not rivalry.is_beaten(link, winners[..turn])
    }
  }
}
