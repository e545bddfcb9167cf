// Settles pairs and learns from them, in turn.
import ./comparing { Comparison, Parsed }
import ./confirming
import ./fairness { are_absorbed, are_fair }
import ./glossary { Glossary, Lesson }
import ./ledger { Ledger, is_known }
import ./misreadings
import ./pieces
import ./points { Link, Plant }
import ./rivalry { Candidate, Evidence }
import ./tags
import ./teaching
import ./weighing

fn learn(edit ledger: Ledger, taught: [(Size, List<Lesson>)], shuffled: [Text] = []) {
  proved require every each in taught {
    each.0 < ledger.pairs.size and ledger.pairs[each.0].basis is not :tagged | :spelled(_)
  }

  claim ledger.plant == old ledger.plant and ledger.confirmed == old ledger.confirmed
  claim ledger.pairs == old ledger.pairs and (old ledger.entries).is_prefix_of(ledger.entries)
  claim every each in taught {
    every lesson in each.1 {
      lesson is :renumbering(_, _, _, _) or is_known(lesson, ledger.entries)
    }
  }

  for lesson, cites in teaching.merge(taught, shuffled) { ledger.learn(lesson, cites) }
}

fn learn_from_confirmed(edit ledger: Ledger, parsed: Parsed) {
  claim ledger.plant == old ledger.plant and ledger.confirmed == old ledger.confirmed
  claim ledger.pairs == old ledger.pairs

  given = ledger.plant.given.keys()
  known = Glossary(given + confirming.shown_layouts(ledger.confirmed, parsed, Glossary(given)))
  var taught = List<(Size, List<Lesson>)>(), shuffled = List<Text>()
  for pair, link in ledger.confirmed {
    comparison = confirming.compare(link, parsed, known)
    taught.push((pair, teaching.from_confirmed(comparison)))
    shuffled.append(teaching.shuffled_families(comparison))
  }

  unsound = misreadings.unsound(teaching.merge(taught, shuffled), ledger, parsed)
  sound = taught.map(
    ((pair, lessons)) => (pair, lessons.filter(lesson => not unsound.has((pair, copy lesson))))
  )
  learn(edit ledger, sound, shuffled)
}

// Settles each name that's its point's tag, unless another tag is a rival for either.
fn settle_by_tag(edit ledger: Ledger, tag_links: Set<Link>) {
  claim ledger.plant == old ledger.plant and ledger.confirmed == old ledger.confirmed
  claim (old ledger.pairs).is_prefix_of(ledger.pairs) and ledger.entries == old ledger.entries
  claim every at in old ledger.pairs.size..ledger.pairs.size {
    pair = ledger.pairs[at]
    pair.basis == :tagged
      and pair.pairs_known == old ledger.pairs.size
      and pair.relies_on.is_empty()
      and fairness.is_only_tag(pair.link, ledger.plant, tag_links, old ledger.pairs)
  }

  spec before = ledger
  pairs_known = ledger.pairs.size
  candidates = weighing.open_candidates(ledger, link => weighing.by_tag(tag_links, link))
  winners = rivalry.undisputed(candidates)
  prove every winner in winners {
    fairness.is_only_tag(winner.link, before.plant, tag_links, before.pairs)
  }

  for turn, winner in winners {
    invariant every later in turn..winners.size {
      weighing.is_open(winners[later].link, before.plant, ledger.pairs)
    }

    if ledger.plant.fit(winner.link) == :compatible {
      ledger.settle(winner.link, :tagged, [], pairs_known)
    }
  }
}

fn ascending(take entries: List<Size>) -> List<Size> {
  entries.sort()
  entries.dedup()
  entries
}

// Being the last two left isn't enough, since a sensor may be missing and another one added. So
// whatever the glossary can't read has to look like an abbreviation of the words left over, and not
// of words that the schedule has in their place elsewhere.
fn may_teach(
  spelled: Comparison,
  link: Link,
  plant: Plant,
  parsed: Parsed,
  glossary: Glossary,
) -> Bool {
  spelled.is_certain()
    and not parsed.borrows_letters(spelled, glossary)
    and parsed.other_spellings(spelled, glossary)
      .all(point => not plant.allows(Link { ..link, point }))
}

// Settles the pairs that the glossary, kinds and units single out, and learns from them.
fn play_round(edit ledger: Ledger, parsed: Parsed, round: Int) {
  proved require are_absorbed(ledger.pairs, parsed, ledger.entries)
  claim are_absorbed(ledger.pairs, parsed, ledger.entries)
  claim ledger.plant == old ledger.plant and ledger.confirmed == old ledger.confirmed
  claim (old ledger.pairs).is_prefix_of(ledger.pairs)
    and (old ledger.entries).is_prefix_of(ledger.entries)
  claim are_fair(old ledger.pairs.size, ledger.plant, parsed, ledger.pairs, ledger.entries)

  spec before = ledger
  glossary = ledger.glossary()
  pairs_known = ledger.pairs.size
  var taught = List<(Size, List<Lesson>)>()
  candidates =
    weighing.open_candidates(ledger, link => weighing.by_glossary(parsed, link, glossary))
  winners = rivalry.undisputed(candidates)
  prove every link: Link {
    fairness.known_evidence(link, parsed, before.entries)
      == weighing.by_glossary(parsed, link, glossary)
  }

  prove every winner in winners {
    fairness.is_singled_out(winner.link, before.plant, parsed, before.pairs, before.entries)
  }

  for turn, winner in winners {
    invariant ledger.plant == before.plant
      and ledger.confirmed == before.confirmed
      and ledger.entries == before.entries
    invariant before.pairs.is_prefix_of(ledger.pairs)
    invariant every at in pairs_known..ledger.pairs.size {
      pair = ledger.pairs[at]
      pair.basis is :deduced(_)
        and not parsed.tag_links.has(pair.link)
        and pair.pairs_known == pairs_known
        and pair.lessons_known == before.entries.size
        and fairness.is_singled_out(pair.link, before.plant, parsed, before.pairs, before.entries)
    }

    invariant taught.size == ledger.pairs.size - pairs_known
    invariant every at in 0..taught.size { taught[at].0 == pairs_known + at }
    invariant every later in turn..winners.size {
      weighing.is_open(winners[later].link, before.plant, ledger.pairs)
    }

    invariant every at in pairs_known..ledger.pairs.size {
      fairness.guesses(ledger.pairs[at].link, parsed, before.entries) is some(guessed)
        and every guess in guessed {
          guess is :abbreviation(_, _) and taught[at - pairs_known].1.has(guess)
        }
    }

    link = winner.link
    if ledger.plant.fit(link) != :compatible or parsed.tag_links.has(link) { continue }

    spelled = parsed.compare(link, glossary, :by_spelling)
    if not may_teach(spelled, link, ledger.plant, parsed, glossary) { continue }
    used = parsed.compare(link, glossary, :by_glossary).lessons_used() + spelled.lessons_used()
    taught.push((ledger.pairs.size, teaching.from_guesses(spelled)))
    prove fairness.guesses(link, parsed, before.entries) == spelled.guessed_abbreviations()
    ledger.settle(link, :deduced(round), ascending(used), pairs_known)
  }

  learn(edit ledger, taught)
  proof fairness.stay_absorbed(before.pairs, parsed, before.entries, ledger.entries)
  prove ledger.pairs[..pairs_known] == before.pairs
    and ledger.entries[..before.entries.size] == before.entries
}

// Spelling doesn't break a tie between tags.
fn may_guess(parsed: Parsed, link: Link, glossary: Glossary) -> Bool {
  if parsed.tag_links.has(link) { return false }
  spelled = parsed.compare(link, glossary, :by_spelling)
  spelled.agreement() != :unknown and not parsed.borrows_letters(spelled, glossary)
}

// Says whether a guess is short, and another spelling of its word is at least as common.
fn is_outvoted(guess: Lesson, votes: Map<Lesson, Int>) -> Bool {
  :abbreviation(letters, words) = guess else return false
  letters.char_count() < pieces.min_second_abbreviation
    and votes.any(
      (other, count) => other != guess
        and count >= votes[guess]
        and other is :abbreviation(_, same)
        and same == words
    )
}

// Leaves out the links that have an outvoted guess.
fn upheld(links: [Link], parsed: Parsed, glossary: Glossary) -> Set<Link> {
  claim every link in result { links.has(link) }

  guesses = links.map(link => parsed.compare(link, glossary, :by_spelling).guessed_abbreviations())
  var votes = Map<Lesson, Int>(), kept = Set<Link>()
  for guess in guesses.flat_map(each => each) { votes.increment(guess) }
  for at, link in links {
    if not guesses[at].any(guess => is_outvoted(guess, votes)) { kept.add(link) }
  }

  kept
}

// Settles the pairs that only their spelling singles out. This has to come after all the learning,
// or a lesson could owe its match to the rivals that a guess at that same lesson had removed.
fn settle_by_spelling(edit ledger: Ledger, parsed: Parsed) {
  claim ledger.plant == old ledger.plant and ledger.confirmed == old ledger.confirmed
  claim (old ledger.pairs).is_prefix_of(ledger.pairs) and ledger.entries == old ledger.entries
  claim are_fair(old ledger.pairs.size, ledger.plant, parsed, ledger.pairs, ledger.entries)

  spec before = ledger
  glossary = ledger.glossary()
  pairs_known = ledger.pairs.size
  found = weighing.open_candidates(ledger, link => weighing.by_spelling(parsed, link, glossary))
  candidates = weighing.mark_sole_spellings(found)
  proposed = rivalry.in_turn(
    candidates,
    link => ledger.plant.fit(link) == :compatible and may_guess(parsed, link, glossary),
  )

  // A link that's outvoted leaves its point and its name open, so their rivalries count again.
  kept = upheld(proposed.map(winner => winner.link), parsed, glossary)
  winners = rivalry.in_turn(candidates, link => kept.has(link))
  prove every link: Link {
    fairness.spelled_evidence(link, parsed, before.entries)
      == weighing.by_spelling(parsed, link, glossary)
  }

  for turn, winner in winners {
    invariant ledger.plant == before.plant
      and ledger.confirmed == before.confirmed
      and ledger.entries == before.entries
    invariant before.pairs.is_prefix_of(ledger.pairs) and ledger.pairs.size == pairs_known + turn
    invariant every done in 0..turn { ledger.pairs[pairs_known + done].link == winners[done].link }
    invariant are_fair(pairs_known, before.plant, parsed, ledger.pairs, before.entries)

    spec earlier = ledger.pairs
    prove every at in 0..earlier.size { not rivalry.competes(earlier[at].link, winner.link) } by {
      if at >= pairs_known { prove winners[..turn].has(winners[at - pairs_known]) }
    }

    proof fairness.winner_is_best_spelling(
      turn, winners, found, candidates, before.plant, parsed, before.pairs, earlier, before.entries,
    )
    link = winner.link
    spelled = parsed.compare(link, glossary, :by_spelling)
    ledger.settle(
      link,
      :spelled(teaching.from_guesses(spelled)),
      ascending(spelled.lessons_used()),
      pairs_known,
    )
    prove ledger.pairs[..pairs_known] == before.pairs
      and ledger.pairs[..earlier.size] == earlier
      and before.entries[..before.entries.size] == before.entries
    prove fairness.is_fair(earlier.size, before.plant, parsed, ledger.pairs, before.entries)
    proof fairness.stay_fair(
      pairs_known, before.plant, parsed, earlier, before.entries, ledger.pairs, before.entries,
    )
  }
}

// Returns the lists as they were parsed for the search.
pub fn settle_all(edit ledger: Ledger) -> Parsed {
  require ledger.pairs.size == ledger.confirmed.size
  claim ledger.plant == old ledger.plant and ledger.confirmed == old ledger.confirmed

  // No rival is overlooked, and no tie is picked.
  claim are_fair(ledger.confirmed.size, ledger.plant, result, ledger.pairs, ledger.entries)

  // No glossary entry had a part in choosing a pair that it cites.
  claim every entry in ledger.entries {
    every cite in entry.cites { fairness.owes_nothing_to(entry.lesson, cite, ledger, result) }
  }

  // No entry cites a name that's its point's tag, unless the engineer confirmed it.
  claim every entry in ledger.entries {
    every cite in entry.cites {
      cite < ledger.confirmed.size or not result.tag_links.has(ledger.pairs[cite].link)
    }
  }

  // The tag counts for more than the description.
  claim fairness.tags_prevail(ledger, result)

  settle_by_tag(edit ledger, tags.find(ledger.plant))
  parsed = Parsed(ledger)
  learn_from_confirmed(edit ledger, parsed)
  var round = 1
  loop {
    spec earlier = ledger
    settled = ledger.pairs.size
    play_round(edit ledger, parsed, round)
    proof fairness.stay_fair(
      ledger.confirmed.size, ledger.plant, parsed, earlier.pairs, earlier.entries, ledger.pairs,
      ledger.entries,
    )
    if ledger.pairs.size == settled { break }
    round += 1
  }

  settle_by_spelling(edit ledger, parsed)
  proof fairness.citations_owe_nothing(ledger, parsed)
  proof fairness.fair_pairs_yield_to_tags(ledger, parsed)
  parsed
}
