// Screens a name against all of the marks. Aligning it with each would be too slow for a flood of
// names, so an index picks the few marks that could be close.
part proofs/watchlist

import ./alignment
import ./coincidences { judged }
import ./domains { Domain }
import ./marks { Mark, MarkId }
import ./matches { Match, compare }
import ./scores { max_cost }
import ./shapes { shape }
import ./spelling { is_separator, letters_in, spells }
import ./trie { Trie }
import ./vocabulary { Vocabulary }
import ./whole_marks { contains_whole }

pub type Watchlist {
  pub readonly marks: List<Frozen<Mark>>,
  without_typos: Trie,
  within_one_typo: Trie,
  vocabulary: Vocabulary,
}
  claim every id, mark in @marks {
    is_indexed(@without_typos, @within_one_typo, shapes_of(mark.letters), id)
  }

pub fn Watchlist.new(
  take marks: List<Frozen<Mark>>,
  take vocabulary: Vocabulary = Vocabulary.empty(),
) -> Watchlist {
  claim result.marks == old marks

  var without_typos = Trie(), within_one_typo = Trie()
  for id, mark in marks {
    word = mark.letters.map(shape)
    prove word == shapes_of(mark.letters)
    add_word(edit without_typos, edit within_one_typo, word, id)
  }

  Watchlist { marks, without_typos, within_one_typo, vocabulary }
}

fn add_word(edit without_typos: Trie, edit within_one_typo: Trie, word: [Char], id: MarkId) {
  require word.size > 0
  claim is_indexed(without_typos, within_one_typo, word, id)
  claim without_typos.holds_all_of(old without_typos)
    and within_one_typo.holds_all_of(old within_one_typo)

  match alignment.max_typos(max_cost(word.size)) {
    0 => without_typos.add(word, id)
    1 => within_one_typo.add(word, id)

    // One half has at most one typo. A swap or a pair such as "rn" can span either of these cuts,
    // but not both.
    2 => {
      add_halves(edit within_one_typo, word, word.size / 2, id)
      add_halves(edit within_one_typo, word, word.size / 2 + 1, id)
    }
    else => panic("the index only finds marks within two typos")
  }
}

fn add_halves(edit trie: Trie, word: [Char], cut: Int, id: MarkId) {
  require 0 <= cut <= word.size
  claim trie.holds(word[..cut], id) and trie.holds_all_of(old trie)

  trie.add(word[..cut], id)
  trie.add(word[cut..], id)
}

// Returns a match for each mark that the name is close to, in the order of the list.
pub fn Watchlist.screen(self, domain: Frozen<Domain>) -> List<Match> {
  // However many marks there are, the index never hides one that the name contains.
  claim every mark in @marks {
    if contains_whole(domain.value, mark.value) {
      any found in result { found.mark == mark }
    }
  }

  claim every found in result { found.domain == domain and @marks.has(found.mark) }

  name = domain.chars.filter(c => not is_separator(c)).map(shape)
  var candidates = List<MarkId>()
  @without_typos.search(name, false, edit candidates)
  @within_one_typo.search(name, true, edit candidates)
  prove name == shapes_of(letters_in(domain.chars))
  prove every id, mark in @marks {
    if contains_whole(domain.value, mark.value) { candidates.has(id) }
  } by {
    whole_mark_is_found(self, domain.value, id, candidates)
  }

  candidates.sort()
  candidates.dedup()
  prove every id, mark in @marks {
    if contains_whole(domain.value, mark.value) { candidates.has(id) }
  }

  var matches = List<Match>()
  for at, id in candidates {
    invariant every done, mark in @marks {
      if contains_whole(domain.value, mark.value) and candidates[..at].has(done) {
        any found in matches { found.mark == mark }
      }
    }

    if compare(domain, @marks[id]) is some(found) { matches.push(found) }
  }

  judged(domain.value, matches, @vocabulary)
}
