// The names that are waiting for a lookup, apart from those that the desk has set aside.
import sorted { SortedMap, SortedSet }
import ./marks { MarkId }
import ./suspects { Suspect }
import ./whole_marks { contains_whole }

// The negated score and the order of arrival, so the strongest is first, and then the oldest.
type Rank = (Int, Int)

pub type Backlog {
  pub readonly limit: Size,
  waiting: SortedMap<Rank, Suspect>,

  // The same names, gathered by the mark that each is closest to.
  by_mark: SortedSet<(Int, Rank)>,
  arrivals: Int = 0,
}
  claim @waiting.is_valid()
  claim every entry in @waiting.entries() {
    entry.key.0 == -entry.value.score and entry.key.1 < @arrivals
  }
  claim every entry in @waiting.entries() { not entry.value.has_only_coincidences() }
  claim every method { @limit == old @limit }

pub fn Backlog.new(limit: Size) -> Backlog {
  claim result.limit == limit and result.size() == 0

  Backlog { limit, waiting: SortedMap.new(), by_mark: SortedSet.new() }
}

pub fn Backlog.size(self) -> Size { @waiting.size }

pub spec fn Backlog.names(self) -> [Suspect] { @waiting.entries().map(entry => entry.value) }

// Adds a name. If the backlog was full, this sheds and returns the weakest, which may be that one.
pub fn Backlog.add(edit self, take suspect: Suspect) -> Suspect? {
  proved require not suspect.has_only_coincidences()

  // A name that contains a whole mark is never shed, unless that's a coincidence.
  claim if result is some(shed) {
    every found in shed.matches {
      found.is_coincidence() or not contains_whole(found.domain.value, found.mark.value)
    }
  }

  // Nothing is shed while there's room, or while a weaker name waits.
  claim if result is some(shed) {
    old @size() >= @limit and every entry in @waiting.entries() { shed.score <= entry.value.score }
  }

  // Only whole marks that aren't coincidences take the backlog past its limit.
  claim if result is none and @size() > @limit {
    every entry in @waiting.entries() { entry.value.has_real_mark() }
  }

  // Every other name goes on waiting, and none is repeated or made up.
  claim @size() == old @size() + (if result is none { 1 } else { 0 })
  claim is_permutation(
    @names() + (if result is some(shed) { [shed] } else { [] }),
    (old self).names() + [old suspect],
  )

  rank: Rank = (-suspect.score, @arrivals)
  @arrivals += 1
  _ = @by_mark.add((suspect.closest_mark, rank))
  _ = @waiting.put(rank, suspect)
  if @waiting.size <= @limit { return none }

  weakest = @waiting.last() else panic("a name has just been added")
  if weakest.value.has_real_mark() { none } else { @remove(weakest.key) }
}

// Removes the names for one lookup. The strongest name brings the others that are closest to its
// mark, and if there's still room, so does the strongest of the rest.
pub fn Backlog.take_batch(edit self, max_size: Size) -> List<Suspect> {
  claim result.size == min(max_size, old @size()) and @size() == old @size() - result.size

  // The batch has only names that were waiting. They wait no longer, and all the others still do.
  claim is_permutation(result + @names(), (old self).names())

  var batch = List<Suspect>()
  while batch.size < max_size and @waiting.first() is some(strongest) {
    invariant is_permutation(batch + @names(), (old self).names())

    related = if batch.last() is some(last) { @strongest_near(last.closest_mark) } else { none }
    batch.push(@remove(related else strongest.key))
  }

  batch
}

fn Backlog.strongest_near(self, mark: MarkId) -> Rank? {
  (found_mark, rank) = try @by_mark.iter().at_least((mark, (Int.min_value(), 0))).next()
  if found_mark == mark { rank } else { none }
}

fn Backlog.remove(edit self, rank: Rank) -> Suspect {
  claim is_permutation(@names() + [result], (old self).names())

  suspect = @waiting.remove(rank) else panic("every rank in use is a waiting name's")
  _ = @by_mark.remove((suspect.closest_mark, rank))
  suspect
}
