// Picks the candidates that no rival comes near.
import ./points { Link }

// Evidence compares field by field, and more is better.
pub data Evidence {
  is_complete: Bool,
  known_terms: Int,
  guessed_letters: Int = 0,
  spells_nothing_else: Bool = false,
}

pub Evidence is Ordered

pub data Candidate { link: Link, evidence: Evidence }

// Returns the candidates that have more evidence than any other for their point or for their name.
pub fn undisputed(candidates: [Candidate]) -> List<Candidate> {
  by_point = leaders(candidates, link => link.point)
  by_name = leaders(candidates, link => link.name)
  var winners = List<Candidate>()
  for at, candidate in candidates {
    if by_point[candidate.link.point].is_only(at) and by_name[candidate.link.name].is_only(at) {
      winners.push(candidate)
    }
  }

  winners
}

// The position of the best candidate so far, and whether another is as good.
type Leader { at: Size, is_tied: Bool = false }

fn Leader.is_only(self, at: Size) -> Bool { @at == at and not @is_tied }

fn leaders(candidates: [Candidate], side: fn(Link) -> Size) -> Map<Size, Leader> {
  var best = Map<Size, Leader>()
  for at, candidate in candidates {
    edit leader = best.get_or_insert(side(candidate.link), Leader { at })
    if candidate.evidence > candidates[leader.at].evidence {
      leader = Leader { at }
    } else if leader.at != at and candidate.evidence == candidates[leader.at].evidence {
      leader.is_tied = true
    }
  }

  best
}
