// The report that an examiner reads.
import printf
import ./cases { Case, Exhibit, count_in_use }
import ./desk { Tally }
import ./domains { is_ascii, text_of }
import ./edits { Edit }
import ./findings { Finding }
import ./scores { whole_score }

pub fn describe_case(case: Case) -> Text {
  first = case[0]
  party = if first.found.is_coincidence() { "coincidences" } else { describe_holder(first.finding) }
  heading = "Case {first.case_number}: {first.found.mark.title}, {party}"
  counts = "{case.size.with_noun("name", "names")}, {count_in_use(case)} known to be in use"

  // A holder chooses its own name, which could otherwise forge lines of the report.
  "{printf.replace_control_chars(heading)} ({counts})\n{case.map(describe_exhibit).join("")}\n"
}

fn describe_holder(finding: Finding) -> Text {
  if finding.holder() is some(holder) { return "held by {holder}" }
  if finding is :confirmed(_) { "holder not disclosed" } else { "holder not confirmed" }
}

fn describe_exhibit(exhibit: Exhibit) -> Text {
  found = exhibit.found
  shown = found.domain.shown()
  name = if shown == found.domain.registered {
    shown
  } else {
    "{shown} ({found.domain.registered})"
  }

  strength = if found.reads_as is some(parts) {
    "reads as {parts.join(" + ")}, {printf.replace_control_chars(describe_holder(exhibit.finding))}"
  } else if found.score == whole_score {
    "has the whole mark"
  } else {
    "scores {found.score}"
  }

  status = match exhibit.finding {
    :confirmed(registration) => if registration.in_use { "in use" } else { "not in use" }
    :unconfirmed(gap) => gap.message
  }

  edits = found.edits.map(change => "    at {change.at + 1}, {describe_edit(change)}\n")
  "  {name}: {strength}, {status}\n{edits.join("")}"
}

fn describe_edit(change: Edit) -> Text {
  (from, to) = (quoted(change.from), quoted(change.to))
  match change.kind {
    :added_words => "remove the added {from}"
    :ending => "remove the ending {from}"
    :separator => "remove the separator {from}"
    :lookalike => "replace the lookalike {from} with {to}"
    :swapped => "swap {from} to {to}"
    :wrong_letter => "replace {from} with {to}"
    :extra_letter => "remove the extra {from}"
    :missing_letter => "insert the missing {to}"
  }
}

// A foreign letter gets its code point, since it may look just like the one that replaces it.
fn quoted(chars: [Char]) -> Text {
  text = "\"{text_of(chars)}\""
  if chars is [c] and not is_ascii(c) { "{text} (U+{Int(c).hex(4).upper_ascii()})" } else { text }
}

pub fn summary(tally: Tally, has_words: Bool) -> Text {
  coincidences = if has_words { " ({tally.only_coincidences} only as coincidences)" } else { "" }
  "{tally.screened} screened, {tally.close} close: {tally.filed} in cases{coincidences}, "
    + "{tally.owned} held by the mark's owner, {tally.dropped} dropped"
}
