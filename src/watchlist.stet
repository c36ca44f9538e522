// Screens a name against all of the marks. Aligning it with each would be too slow for a flood of
// names, so an index picks the few marks that could be close.
import ./alignment
import ./domains { Domain, is_separator }
import ./marks { Mark, MarkId }
import ./matches { Match, compare, max_cost }
import ./shapes { shape }
import ./trie { Trie }

pub type Watchlist { marks: List<Frozen<Mark>>, without_typos: Trie, within_one_typo: Trie }

pub fn Watchlist.new(take marks: List<Frozen<Mark>>) -> Watchlist {
  var without_typos = Trie(), within_one_typo = Trie()
  for id, mark in marks {
    word = mark.letters.map(shape)
    match alignment.max_typos(max_cost(word.size)) {
      0 => without_typos.add(word, id)
      1 => within_one_typo.add(word, id)

      // One half has at most one typo. A swap or a pair such as "rn" can span either of these cuts,
      // but not both.
      2 => for cut in [word.size / 2, word.size / 2 + 1] {
        within_one_typo.add(word[..cut], id)
        within_one_typo.add(word[cut..], id)
      }
      else => panic("the index only finds marks within two typos")
    }
  }

  Watchlist { marks, without_typos, within_one_typo }
}

// Returns a match for each mark that the name is close to, in the order of the list.
pub fn Watchlist.screen(self, domain: Frozen<Domain>) -> List<Match> {
  name = domain.chars.filter(c => not is_separator(c)).map(shape)
  var candidates = List<MarkId>()
  @without_typos.search(name, false, edit candidates)
  @within_one_typo.search(name, true, edit candidates)
  candidates.sort()
  candidates.dedup()
  candidates.filter_map(id => compare(domain, @marks[id]))
}
