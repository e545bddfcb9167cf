// Picks the candidates that no rival comes near.
import ./points { Link }

// Evidence compares field by field, and more is better.
pub data Evidence {
  is_tag: Bool = false,  // the name is the point's tag on the drawings
  is_complete: Bool,     // the glossary alone reads the whole name, and its numbers are certain
  known_terms: Int,
  guessed_letters: Int = 0,
  spells_nothing_else: Bool = false,
}

pub Evidence is Ordered

pub data Candidate { link: Link, evidence: Evidence }

pub spec fn competes(a: Link, b: Link) -> Bool { a.point == b.point or a.name == b.name }

// Returns the candidates that have more evidence than any other for their point or for their name.
pub fn undisputed(candidates: [Candidate]) -> List<Candidate> {
  claim every winner in result { candidates.has(winner) }
  claim every winner in result {
    every rival in candidates {
      if competes(rival.link, winner.link) { rival == winner or rival.evidence < winner.evidence }
    }
  }

  claim every i in 0..result.size {
    every j in 0..i { not competes(result[i].link, result[j].link) }
  }

  by_point = leaders(candidates, :point)
  by_name = leaders(candidates, :name)
  var winners = List<Candidate>()
  for at, candidate in candidates {
    invariant every winner in winners {
      by_point.get(winner.link.point) is some(a)
        and a.at < at
        and by_name.get(winner.link.name) is some(b)
        and b.at < at
    }

    if by_point[candidate.link.point].is_only(at) and by_name[candidate.link.name].is_only(at) {
      winners.push(candidate)
    }
  }

  winners
}

// Returns the winners in the order that they won, as each one takes rivals away from the rest. A
// candidate that may not win is still a rival, and takes none away.
pub fn in_turn(candidates: [Candidate], may_win: pure fn(Link) -> Bool) -> List<Candidate> {
  claim every winner in result { candidates.has(winner) and may_win(winner.link) }
  claim every at in 0..result.size { wins_after(result[at], result[..at], candidates) }

  var left = copy candidates, winners = List<Candidate>()
  loop {
    invariant every each in left { candidates.has(each) and not is_beaten(each.link, winners) }
    invariant every each in candidates { left.has(each) or is_beaten(each.link, winners) }
    invariant every at in 0..winners.size { wins_after(winners[at], winners[..at], candidates) }

    won = undisputed(left).filter(winner => may_win(winner.link))
    if won.is_empty() { return winners }
    points = Set.of(won.map(winner => winner.link.point))
    names = Set.of(won.map(winner => winner.link.name))
    left.retain(each => not points.has(each.link.point) and not names.has(each.link.name))
    winners.append(won)
  }
}

// One of the winners has taken this link's point or its name.
pub spec fn is_beaten(link: Link, winners: [Candidate]) -> Bool {
  any winner in winners { competes(winner.link, link) }
}

// The winner has more evidence than any rival that the earlier winners have left.
pub spec fn wins_after(winner: Candidate, earlier: [Candidate], candidates: [Candidate]) -> Bool {
  not is_beaten(winner.link, earlier) and every rival in candidates {
    if competes(rival.link, winner.link) and not is_beaten(rival.link, earlier) {
      rival == winner or rival.evidence < winner.evidence
    }
  }
}

// The position of the best candidate so far, and whether another is as good.
type Leader { at: Size, is_tied: Bool = false }

fn Leader.is_only(self, at: Size) -> Bool { @at == at and not @is_tied }

type Side = point | name

fn Side.of(self, candidate: Candidate) -> Size {
  if self == :point { candidate.link.point } else { candidate.link.name }
}

spec fn is_led(at: Int, candidates: [Candidate], side: Side, best: Map<Size, Leader>) -> Bool {
  best.get(side.of(candidates[at])) is some(leader)
    and leader.at < candidates.size
    and candidates[at].evidence <= candidates[leader.at].evidence
    and (at == leader.at
      or leader.is_tied
      or candidates[at].evidence < candidates[leader.at].evidence)
}

fn leaders(candidates: [Candidate], side: Side) -> Map<Size, Leader> {
  claim every at in 0..candidates.size { is_led(at, candidates, side, result) }

  var best = Map<Size, Leader>()
  for at, candidate in candidates {
    invariant every done in 0..at { is_led(done, candidates, side, best) }

    key = side.of(candidate)
    if best.get(key) is some(leader) and candidate.evidence <= candidates[leader.at].evidence {
      if candidate.evidence == candidates[leader.at].evidence {
        best[key] = Leader { at: leader.at, is_tied: true }
      }
    } else {
      best[key] = Leader { at }
    }
  }

  best
}
