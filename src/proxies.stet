// The list of phrases that tell a stand-in, such as a privacy service, from a real holder.
import ./findings { Finding, Registration }
import ./list_lines { each_phrase }
import ./marks { holder_key }

// Each phrase is kept as its `holder_key`, so all spellings of one holder are judged alike.
pub type Proxies { phrases: List<Text> }

pub fn Proxies.empty() -> Proxies { Proxies { phrases: [] } }

// Reads a list that has a phrase on each line.
pub fn parse(text: Str) -> Proxies {
  var phrases = List<Text>()
  each_phrase(text, phrase => phrases.push(holder_key(phrase)))
  Proxies { phrases }
}

fn Proxies.is_stand_in(self, holder: Str) -> Bool {
  key = holder_key(holder)
  @phrases.any(phrase => key.contains(phrase))
}

// The finding gives a holder, and that contains a listed phrase.
pub spec fn Proxies.has_stand_in(self, finding: Finding) -> Bool {
  finding is :confirmed(Registration { holder: some(holder), .. })
    and any phrase in @phrases { holder_key(holder).contains(phrase) }
}

// Returns the finding as it's reported, in which a stand-in is no holder at all.
pub fn Proxies.without_stand_in(self, finding: Finding) -> Finding {
  claim if @has_stand_in(finding) {
    result == :confirmed(Registration { holder: none, in_use: finding.is_in_use() })
  } else {
    result == finding
  }

  match finding {
    :confirmed(Registration { holder: some(holder), in_use }) if @is_stand_in(holder) =>
      :confirmed(Registration { holder: none, in_use })
    else => finding
  }
}
