// Settles pairs and learns from them, in turn.
import ./comparing { Parsed }
import ./glossary { Glossary, Lesson }
import ./ledger { Ledger }
import ./points { Link }
import ./rivalry { Candidate, Evidence }
import ./teaching

fn learn(edit ledger: Ledger, taught: [(Size, List<Lesson>)]) {
  for lesson, cites in teaching.merge(taught) { ledger.learn(lesson, cites) }
}

fn learn_from_confirmed(edit ledger: Ledger, parsed: Parsed) {
  nothing = Glossary([])
  var taught = List<(Size, List<Lesson>)>()
  for pair, link in ledger.confirmed {
    taught.push((pair, teaching.from_confirmed(parsed.compare(link, nothing, :by_spelling))))
  }

  learn(edit ledger, taught)
}

// Nothing here is guessed, so the winners owe nothing to the abbreviations that they'll teach.
fn glossary_candidates(ledger: Ledger, parsed: Parsed, glossary: Glossary) -> List<Candidate> {
  open_names = ledger.open_names()
  var candidates = List<Candidate>()
  for point in ledger.open_points() {
    for name in open_names {
      link = Link { point, name }
      if ledger.plant.fit(link) == :incompatible { continue }
      comparison = parsed.compare(link, glossary, :by_glossary)
      if comparison.is_contradicted() { continue }
      evidence = Evidence {
        is_complete: comparison.is_complete(),
        known_terms: comparison.known_terms(),
      }

      candidates.push(Candidate { link, evidence })
    }
  }

  candidates
}

// Settles the pairs that the glossary, kinds and units single out, and learns from them.
fn play_round(edit ledger: Ledger, parsed: Parsed, round: Int) {
  glossary = Glossary(ledger.entries.map(entry => entry.lesson))
  var taught = List<(Size, List<Lesson>)>()
  for winner in rivalry.undisputed(glossary_candidates(ledger, parsed, glossary)) {
    link = winner.link
    if ledger.plant.fit(link) != :compatible { continue }

    // Being the last two left isn't enough, since a sensor may be missing and another one added.
    // So whatever the glossary can't read has to look like an abbreviation of the words left over.
    spelled = parsed.compare(link, glossary, :by_spelling)
    if not spelled.is_complete() { continue }
    var used = parsed.compare(link, glossary, :by_glossary).lessons_used() + spelled.lessons_used()
    used.sort()
    used.dedup()
    taught.push((ledger.pairs.size, teaching.from_guesses(spelled)))
    ledger.settle(link, :deduced(round), used)
  }

  learn(edit ledger, taught)
}

pub fn settle_all(edit ledger: Ledger, parsed: Parsed) {
  claim ledger.plant == old ledger.plant and ledger.confirmed == old ledger.confirmed

  learn_from_confirmed(edit ledger, parsed)
  var round = 1
  loop {
    settled = ledger.pairs.size
    play_round(edit ledger, parsed, round)
    if ledger.pairs.size == settled { break }
    round += 1
  }
}
