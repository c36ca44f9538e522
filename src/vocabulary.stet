// The list of ordinary words, which tells a mark from letters that only happen to spell it.
import ./list_lines { each_word }
import ./spelling { letters_of }

pub type Vocabulary { words: Set<List<Char>>, pub readonly longest: Size }

pub fn Vocabulary.empty() -> Vocabulary { Vocabulary { words: Set(), longest: 0 } }

// Reads a list that has a word on each line.
pub fn parse(text: Str) -> Vocabulary {
  var vocabulary = Vocabulary.empty()
  each_word(text, written => {
    word = with_one_sigma(letters_of(written))
    if word.is_empty() { return }
    vocabulary.longest = max(vocabulary.longest, word.size)
    vocabulary.words.put(word)
  })

  vocabulary
}

pub fn Vocabulary.is_empty(self) -> Bool { @words.is_empty() }

pub fn Vocabulary.has(self, letters: [Char]) -> Bool {
  if letters.has('ς') { @words.has(with_one_sigma(letters)) } else { @words.has(letters) }
}

// A word that ends in ς is spelled with σ where a name runs it into the next.
fn with_one_sigma(letters: [Char]) -> List<Char> {
  letters.map(c => if c == 'ς' { 'σ' } else { c })
}
