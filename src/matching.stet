// Settles pairs and learns from them, in turn.
import parallel
import ./comparing { Comparison, Parsed }
import ./glossary { Glossary, Lesson }
import ./ledger { Ledger }
import ./pieces
import ./points { Link, Plant }
import ./rivalry { Candidate, Evidence }
import ./teaching

fn learn(edit ledger: Ledger, taught: [(Size, List<Lesson>)], shuffled: [Text] = []) {
  for lesson, cites in teaching.merge(taught, shuffled) { ledger.learn(lesson, cites) }
}

fn learn_from_confirmed(edit ledger: Ledger, parsed: Parsed) {
  var taught = List<(Size, List<Lesson>)>(), shuffled = List<Text>()
  for pair, link in ledger.confirmed {
    comparison = parsed.compare_confirmed(link)
    taught.push((pair, teaching.from_confirmed(comparison)))
    shuffled.append(teaching.shuffled_families(comparison))
  }

  learn(edit ledger, taught, shuffled)
}

// Weighs each open point against each open name that isn't ruled out by its kind or its units.
fn open_candidates(ledger: Ledger, weigh: pure fn(Link) -> Evidence?) -> List<Candidate> {
  open_names = ledger.open_names()
  parallel
    .map(ledger.open_points(), point => {
      var candidates = List<Candidate>()
      for name in open_names {
        link = Link { point, name }
        if ledger.plant.fit(link) != :incompatible and weigh(link) is some(evidence) {
          candidates.push(Candidate { link, evidence })
        }
      }

      candidates
    })
    .flat_map(candidates => candidates)
}

// Nothing here is guessed, so the winners owe nothing to the abbreviations that they'll teach.
fn weigh_by_glossary(parsed: Parsed, link: Link, glossary: Glossary) -> Evidence? {
  if parsed.rules_out(link, glossary) { return none }
  comparison = parsed.compare(link, glossary, :by_glossary)
  if comparison.agreement() == :ruled_out { return none }
  Evidence {
    is_complete: comparison.is_certain(),
    known_terms: comparison.terms_read(counts_guesses: false),
  }
}

fn ascending(take entries: List<Size>) -> List<Size> {
  entries.sort()
  entries.dedup()
  entries
}

// Being the last two left isn't enough, since a sensor may be missing and another one added. So
// whatever the glossary can't read has to look like an abbreviation of the words left over, and not
// of words that the schedule has in their place elsewhere.
fn may_teach(
  spelled: Comparison,
  link: Link,
  plant: Plant,
  parsed: Parsed,
  glossary: Glossary,
) -> Bool {
  spelled.is_certain()
    and not parsed.borrows_tag(spelled, glossary)
    and parsed.other_spellings(spelled, glossary)
      .all(point => plant.fit(Link { ..link, point }) == :incompatible)
}

// Settles the pairs that the glossary, kinds and units single out, and learns from them.
fn play_round(edit ledger: Ledger, parsed: Parsed, round: Int) {
  glossary = ledger.glossary()
  var taught = List<(Size, List<Lesson>)>()
  candidates = open_candidates(ledger, link => weigh_by_glossary(parsed, link, glossary))
  for winner in rivalry.undisputed(candidates) {
    link = winner.link
    if ledger.plant.fit(link) != :compatible { continue }

    spelled = parsed.compare(link, glossary, :by_spelling)
    if not may_teach(spelled, link, ledger.plant, parsed, glossary) { continue }
    used = parsed.compare(link, glossary, :by_glossary).lessons_used() + spelled.lessons_used()
    taught.push((ledger.pairs.size, teaching.from_guesses(spelled)))
    ledger.settle(link, :deduced(round), ascending(used))
  }

  learn(edit ledger, taught)
}

// A name whose numbering is unknown can't be settled, but it's still a rival.
fn weigh_by_spelling(parsed: Parsed, link: Link, glossary: Glossary) -> Evidence? {
  if parsed.rules_out(link, glossary) { return none }
  spelled = parsed.compare(link, glossary, :by_spelling)
  if not spelled.is_fully_read() or spelled.agreement() is :ruled_out | :unlikely { return none }
  Evidence {
    is_complete: parsed.compare(link, glossary, :by_glossary).is_certain(),
    known_terms: spelled.terms_read(counts_guesses: false),
    guessed_letters: spelled.guessed_letters(),
  }
}

fn may_guess(parsed: Parsed, link: Link, glossary: Glossary) -> Bool {
  spelled = parsed.compare(link, glossary, :by_spelling)
  spelled.agreement() != :unknown and not parsed.borrows_tag(spelled, glossary)
}

fn spelled_candidates(ledger: Ledger, parsed: Parsed, glossary: Glossary) -> List<Candidate> {
  var candidates = open_candidates(ledger, link => weigh_by_spelling(parsed, link, glossary))

  // CHP and CDP both spell "chilled pump", but only CDP can be the condenser's.
  var readings = Map<Size, Int>()
  for candidate in candidates { readings.increment(candidate.link.name) }
  for edit candidate in candidates {
    candidate.evidence.spells_nothing_else = readings[candidate.link.name] == 1
  }

  candidates
}

// Says whether a guess is short, and another spelling of its word is at least as common.
fn is_outvoted(guess: Lesson, votes: Map<Lesson, Int>) -> Bool {
  :abbreviation(letters, words) = guess else return false
  letters.char_count() < pieces.min_second_abbreviation
    and votes.any(
      (other, count) => other != guess
        and count >= votes[guess]
        and other is :abbreviation(_, same)
        and same == words
    )
}

// Leaves out the links that have an outvoted guess.
fn upheld(links: [Link], parsed: Parsed, glossary: Glossary) -> Set<Link> {
  guesses = links.map(link => parsed.compare(link, glossary, :by_spelling).guessed_abbreviations())
  var votes = Map<Lesson, Int>(), kept = Set<Link>()
  for guess in guesses.flat_map(each => each) { votes.increment(guess) }
  for at, link in links {
    if not guesses[at].any(guess => is_outvoted(guess, votes)) { kept.add(link) }
  }

  kept
}

// Settles the pairs that only their spelling singles out. This has to come after all the learning,
// or a lesson could owe its match to the rivals that a guess at that same lesson had removed.
fn settle_by_spelling(edit ledger: Ledger, parsed: Parsed) {
  glossary = ledger.glossary()
  candidates = spelled_candidates(ledger, parsed, glossary)
  proposed = rivalry.in_turn(
    candidates,
    link => ledger.plant.fit(link) == :compatible and may_guess(parsed, link, glossary),
  )

  // A link that's outvoted leaves its point and its name open, so their rivalries count again.
  kept = upheld(proposed, parsed, glossary)
  for link in rivalry.in_turn(candidates, link => kept.has(link)) {
    spelled = parsed.compare(link, glossary, :by_spelling)
    ledger.settle(link, :spelled(teaching.from_guesses(spelled)), ascending(spelled.lessons_used()))
  }
}

pub fn settle_all(edit ledger: Ledger, parsed: Parsed) {
  claim ledger.plant == old ledger.plant and ledger.confirmed == old ledger.confirmed

  learn_from_confirmed(edit ledger, parsed)
  var round = 1
  loop {
    settled = ledger.pairs.size
    play_round(edit ledger, parsed, round)
    if ledger.pairs.size == settled { break }
    round += 1
  }

  settle_by_spelling(edit ledger, parsed)
}
