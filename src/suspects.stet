// A name that's close to at least one mark, and so is worth a lookup.
import ./domains { Domain }
import ./marks { MarkId }
import ./matches { Match, Score, contains_whole, whole_score }

pub type Suspect {
  pub readonly domain: Frozen<Domain>,
  pub readonly matches: List<Match>,

  // These are of its best match.
  pub readonly score: Score,
  pub readonly closest_mark: MarkId,
}
  claim every found in @matches { found.domain == @domain and found.score <= @score }
  claim any found in @matches { found.score == @score }

// Returns none if there are no matches.
pub fn Suspect.of(domain: Frozen<Domain>, take matches: List<Match>) -> Suspect? {
  require matches.all(found => found.domain == domain)
  claim (result is none) == (old matches).is_empty()
  claim if result is some(suspect) { suspect.matches == old matches }

  best = try matches.max_by(found => found.score)
  (score, closest_mark) = (best.score, best.mark.id)
  Suspect { domain, matches, score, closest_mark }
}

pub fn Suspect.has_whole_mark(self) -> Bool {
  claim result == any found in @matches { contains_whole(found.domain.value, found.mark.value) }

  @score == whole_score
}
