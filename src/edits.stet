// The edits that turn a name into a mark.

pub type Kind =
  | added_words
  | ending
  | separator
  | lookalike
  | swapped
  | wrong_letter
  | extra_letter
  | missing_letter

// Replaces `from`, which starts at character `at` of the unedited name, with `to`.
pub data Edit { kind: Kind, at: Size, from: List<Char>, to: List<Char> }

// Pairs the name's next `taken` characters with the mark's next `given`. If the two differ, `kind`
// says how.
pub data Step { kind: Kind, taken: Size, given: Size }

// The name after these edits, or none if they overlap, are out of order or misquote the name.
pub spec fn edited(name: [Char], edits: [Edit]) -> [Char]? {
  last = edits.last() else return name
  end = last.at + last.from.size
  if end > name.size or name[last.at..end] != last.from { return none }
  before = try edited(name[..last.at], edits[..edits.size - 1])
  before + last.to + name[end..]
}

// Returns the edits for steps that cover the name and the mark. They're right however the steps
// were chosen, so the search for good steps needs no proof.
pub fn of_steps(name: [Char], mark: [Char], steps: [Step]) -> List<Edit> {
  require steps.sum(step => step.taken) == name.size
  require steps.sum(step => step.given) == mark.size
  claim edited(name, result) == mark
  claim every change in result { change.from != change.to }

  var edits = List<Edit>(), at: Size = 0, spelled: Size = 0
  for index, step in steps {
    invariant at == steps[..index].sum(each => each.taken) and at <= name.size
    invariant spelled == steps[..index].sum(each => each.given) and spelled <= mark.size
    invariant edited(name[..at], edits) == mark[..spelled]

    from = name[at..at + step.taken]
    to = mark[spelled..spelled + step.given]
    if from != to { edits.push(Edit { kind: step.kind, at, from, to }) }
    at += step.taken
    spelled += step.given
  }

  edits
}
