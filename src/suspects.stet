// A name that's close to at least one mark, and so is worth a lookup.
import ./domains { Domain }
import ./marks { MarkId }
import ./matches { Match }
import ./scores { Score, whole_score }
import ./whole_marks { contains_whole }

pub type Suspect {
  pub readonly domain: Frozen<Domain>,
  pub readonly matches: List<Match>,

  // These are of its best match, leaving out coincidences unless it has nothing else.
  pub readonly score: Score,
  pub readonly closest_mark: MarkId,
}
  claim every found in @matches {
    found.domain == @domain and (found.is_coincidence() or found.score <= @score)
  }
  claim any found in @matches { found.score == @score }
  claim @matches.all(found => found.is_coincidence())
    or any found in @matches { not found.is_coincidence() and found.score == @score }

// Returns none if there are no matches.
pub fn Suspect.of(domain: Frozen<Domain>, take matches: List<Match>) -> Suspect? {
  require matches.all(found => found.domain == domain)
  claim (result is none) == (old matches).is_empty()
  claim if result is some(suspect) { suspect.matches == old matches }

  best = try matches.max_by(found => (not found.is_coincidence(), found.score))
  (score, closest_mark) = (best.score, best.mark.id)
  Suspect { domain, matches, score, closest_mark }
}

pub fn Suspect.has_coincidence(self) -> Bool { @matches.any(found => found.is_coincidence()) }
pub fn Suspect.has_only_coincidences(self) -> Bool { @matches.all(found => found.is_coincidence()) }

// It has a whole mark, and not by coincidence.
pub fn Suspect.has_real_mark(self) -> Bool {
  claim result == any found in @matches {
    contains_whole(found.domain.value, found.mark.value) and not found.is_coincidence()
  }

  @score == whole_score and not @has_only_coincidences()
}
