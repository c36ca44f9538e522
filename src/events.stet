// The output of --json, which has a line for each outcome as soon as it's known.
import json { Json }
import ./desk { Outcome, Tally }
import ./domains { text_of }
import ./edits { Kind }
import ./findings { Finding }
import ./matches { Match }
import ./readings { Reading }

type Event = filed(Entry) | owned(Entry) | dropped(Entry) | summary(Summary)

Event is Json { tag = :member("event") }

data Entry {
  case: Int? = none,
  name: Text,
  registered: Text,
  mark: Text,
  mark_letters: Text,
  score: Int,
  lookup: Finding? = none,
  edits: List<TextEdit>,
  reads_as: Reading?,
}

data TextEdit { kind: Kind, at: Int, from: Text, to: Text }

data Summary {
  screened: Int,
  malformed: Int,
  close: Int,
  filed: Int,
  owned: Int,
  dropped: Int,
  coincidences: Int?,
}

pub fn outcome_line(outcome: Outcome) -> Text {
  line(match outcome {
    :filed(exhibit) =>
      :filed(Entry { ..entry(exhibit.found), case: exhibit.case_number, lookup: exhibit.finding })
    :owned(found, finding) => :owned(Entry { ..entry(found), lookup: finding })
    :dropped(found) => :dropped(entry(found))
  })
}

pub fn summary_line(tally: Tally, has_words: Bool) -> Text {
  Tally { screened, malformed, close, filed, owned, dropped, .. } = tally
  coincidences = if has_words { some(tally.only_coincidences) } else { none }
  line(:summary(Summary { screened, malformed, close, filed, owned, dropped, coincidences }))
}

fn entry(found: Match) -> Entry {
  Entry {
    name: found.domain.shown(),
    registered: found.domain.registered,
    mark: found.mark.title,
    mark_letters: text_of(found.mark.letters),
    score: found.score,
    edits: found.edits.map(change => {
      TextEdit {
        kind: change.kind,
        at: change.at,
        from: text_of(change.from),
        to: text_of(change.to),
      }
    }),
    reads_as: found.reads_as,
  }
}

fn line(event: Event) -> Text { "{json.encode(event)}\n" }
