// Picks the candidates that no rival comes near.
import ./points { Link }

// Evidence compares field by field, and more is better.
pub data Evidence {
  is_complete: Bool,  // the glossary alone reads the whole name, and its numbers are certain
  known_terms: Int,
  guessed_letters: Int = 0,
  spells_nothing_else: Bool = false,
}

pub Evidence is Ordered

pub data Candidate { link: Link, evidence: Evidence }

// Returns the candidates that have more evidence than any other for their point or for their name.
pub fn undisputed(candidates: [Candidate]) -> List<Candidate> {
  claim every winner in result { candidates.has(winner) }
  claim every winner in result {
    every rival in candidates {
      if rival.link.point == winner.link.point or rival.link.name == winner.link.name {
        rival == winner or rival.evidence < winner.evidence
      }
    }
  }

  by_point = leaders(candidates, :point)
  by_name = leaders(candidates, :name)
  var winners = List<Candidate>()
  for at, candidate in candidates {
    if by_point[candidate.link.point].is_only(at) and by_name[candidate.link.name].is_only(at) {
      winners.push(candidate)
    }
  }

  winners
}

// Returns the winners in the order that they won, as each one takes rivals away from the rest. A
// candidate that may not win is still a rival, and takes none away.
pub fn in_turn(candidates: [Candidate], may_win: pure fn(Link) -> Bool) -> List<Link> {
  var left = copy candidates, links = List<Link>()
  loop {
    won = undisputed(left).map(winner => winner.link).filter(link => may_win(link))
    if won.is_empty() { return links }
    points = Set.of(won.map(link => link.point))
    names = Set.of(won.map(link => link.name))
    left.retain(each => not points.has(each.link.point) and not names.has(each.link.name))
    links.append(won)
  }
}

// The position of the best candidate so far, and whether another is as good.
type Leader { at: Size, is_tied: Bool = false }

fn Leader.is_only(self, at: Size) -> Bool { @at == at and not @is_tied }

type Side = point | name

fn Side.of(self, candidate: Candidate) -> Size {
  if self == :point { candidate.link.point } else { candidate.link.name }
}

spec fn is_led(at: Int, candidates: [Candidate], side: Side, best: Map<Size, Leader>) -> Bool {
  best.get(side.of(candidates[at])) is some(leader)
    and leader.at < candidates.size
    and candidates[at].evidence <= candidates[leader.at].evidence
    and (at == leader.at
      or leader.is_tied
      or candidates[at].evidence < candidates[leader.at].evidence)
}

fn leaders(candidates: [Candidate], side: Side) -> Map<Size, Leader> {
  claim every at in 0..candidates.size { is_led(at, candidates, side, result) }

  var best = Map<Size, Leader>()
  for at, candidate in candidates {
    invariant every done in 0..at { is_led(done, candidates, side, best) }

    key = side.of(candidate)
    if best.get(key) is some(leader) and candidate.evidence <= candidates[leader.at].evidence {
      if candidate.evidence == candidates[leader.at].evidence {
        best[key] = Leader { at: leader.at, is_tied: true }
      }
    } else {
      best[key] = Leader { at }
    }
  }

  best
}
