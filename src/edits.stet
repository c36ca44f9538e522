// The edits that turn a name into a mark.
import ./shapes { look_alike }
import ./spelling { is_separator }

pub type Kind =
  | added_words
  | ending
  | separator
  | lookalike
  | swapped
  | wrong_letter
  | extra_letter
  | missing_letter

// Replaces `from`, which starts at character `at` of the unedited name, with `to`.
pub data Edit { kind: Kind, at: Size, from: List<Char>, to: List<Char> }

// Pairs the name's next `taken` characters with the mark's next `given`. If the two differ, `kind`
// says how.
pub data Step { kind: Kind, taken: Size, given: Size }

// The name after these edits, or none if they overlap, are out of order or misquote the name.
pub spec fn edited(name: [Char], edits: [Edit]) -> [Char]? {
  last = edits.last() else return name
  end = last.at + last.from.size
  if end > name.size or name[last.at..end] != last.from { return none }
  before = try edited(name[..last.at], edits[..edits.size - 1])
  before + last.to + name[end..]
}

// What each kind says about the characters that it replaces.
pub spec fn describes(kind: Kind, from: [Char], to: [Char]) -> Bool {
  match kind {
    :added_words => to.size == 0
    :ending => to.size == 0 and (from.size == 0 or from[0] == '.')
    :separator => to.size == 0 and from.size == 1 and is_separator(from[0])
    :lookalike => look_alike(from, to)
    :swapped => from.size == 2
      and to.size == 2
      and look_alike(from[..1], to[1..])
      and look_alike(from[1..], to[..1])
    :wrong_letter => from.size == 1 and to.size == 1 and not look_alike(from, to)
    :extra_letter => from.size == 1 and to.size == 0 and not is_separator(from[0])
    :missing_letter => from.size == 0 and to.size == 1
  }
}

// Added words are never inside the mark, and an ending is all that's left after it.
pub spec fn is_in_place(kind: Kind, spelled: Int, mark_size: Int, ends_name: Bool) -> Bool {
  match kind {
    :added_words => spelled == 0 or spelled == mark_size
    :ending => spelled == mark_size and ends_name
    else => true
  }
}

// Each edit's kind is true of it.
pub spec fn are_true_edits(name: [Char], mark: [Char], edits: [Edit]) -> Bool {
  every index, change in edits {
    spelled = change.at + edits[..index].sum(each => each.to.size - each.from.size)
    describes(change.kind, change.from, change.to)
      and is_in_place(change.kind, spelled, mark.size, change.at + change.from.size == name.size)
  }
}

// The same of a step that starts after `at` characters of the name and `spelled` of the mark.
pub spec fn is_true_step(name: [Char], mark: [Char], at: Int, spelled: Int, step: Step) -> Bool {
  0 <= at <= name.size - step.taken
    and 0 <= spelled <= mark.size - step.given
    and describes(step.kind, name[at..at + step.taken], mark[spelled..spelled + step.given])
    and is_in_place(step.kind, spelled, mark.size, at + step.taken == name.size)
}

pub spec fn are_true_steps(
  name: [Char],
  mark: [Char],
  at: Int,
  spelled: Int,
  steps: [Step],
) -> Bool {
  first = steps.first() else return true
  is_true_step(name, mark, at, spelled, first)
    and are_true_steps(name, mark, at + first.taken, spelled + first.given, steps[1..])
}

pub spec fn is_typo(kind: Kind) -> Bool {
  kind is :swapped | :wrong_letter | :extra_letter | :missing_letter
}

// Returns the edits for steps that cover the name and the mark. They spell the mark however the
// steps were chosen.
pub fn of_steps(name: [Char], mark: [Char], steps: [Step]) -> List<Edit> {
  require steps.sum(step => step.taken) == name.size
  require steps.sum(step => step.given) == mark.size
  claim edited(name, result) == mark
  claim every change in result { change.from != change.to }
  claim if are_true_steps(name, mark, 0, 0, steps) { are_true_edits(name, mark, result) }
  claim result.count(change => is_typo(change.kind)) <= steps.count(step => is_typo(step.kind))

  var edits = List<Edit>(), at: Size = 0, spelled: Size = 0
  for index, step in steps {
    invariant at == steps[..index].sum(each => each.taken) and at <= name.size
    invariant spelled == steps[..index].sum(each => each.given) and spelled <= mark.size
    invariant edited(name[..at], edits) == mark[..spelled]
    invariant spelled == at + edits.sum(each => each.to.size - each.from.size)
    invariant if are_true_steps(name, mark, 0, 0, steps) {
      are_true_edits(name, mark, edits) and are_true_steps(name, mark, at, spelled, steps[index..])
    }

    invariant edits.count(change => is_typo(change.kind))
      <= steps[..index].count(each => is_typo(each.kind))

    from = name[at..at + step.taken]
    to = mark[spelled..spelled + step.given]
    if from != to { edits.push(Edit { kind: step.kind, at, from, to }) }
    at += step.taken
    spelled += step.given
  }

  edits
}
