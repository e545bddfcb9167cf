// Settles pairs and learns from them, in turn.
import ./comparing { Parsed }
import ./glossary { Glossary, Lesson }
import ./ledger { Ledger }
import ./teaching

fn learn(edit ledger: Ledger, taught: [(Size, List<Lesson>)]) {
  for lesson, cites in teaching.merge(taught) { ledger.learn(lesson, cites) }
}

fn learn_from_confirmed(edit ledger: Ledger, parsed: Parsed) {
  nothing = Glossary([])
  var taught = List<(Size, List<Lesson>)>()
  for pair, link in ledger.confirmed {
    taught.push((pair, teaching.from_confirmed(parsed.compare(link, nothing, :by_spelling))))
  }

  learn(edit ledger, taught)
}

pub fn settle_all(edit ledger: Ledger, parsed: Parsed) {
  claim ledger.plant == old ledger.plant and ledger.confirmed == old ledger.confirmed

  learn_from_confirmed(edit ledger, parsed)
}
