type Few = Int where 0 <= it <= 3

test "matches a comparison of every two candidates" (drawn: List<(Few, Few, Bool, Few)>) {
  candidates = drawn.map(((point, name, is_complete, known_terms)) => Candidate {
    link: Link { point, name },
    evidence: Evidence { is_complete, known_terms },
  })

  var expected = List<Candidate>()
  for at, candidate in candidates {
    var wins = true
    for other, rival in candidates {
      competes = other != at
        and (rival.link.point == candidate.link.point or rival.link.name == candidate.link.name)
      if competes and rival.evidence >= candidate.evidence { wins = false }
    }

    if wins { expected.push(candidate) }
  }

  expect undisputed(candidates) == expected
}
