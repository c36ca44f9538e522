// The edits that turn a name into a mark.
import ./shapes { look_alike }
import ./spelling { is_separator }

pub type Kind =
  | added_words
  | ending
  | separator
  | lookalike
  | swapped
  | wrong_letter
  | extra_letter
  | missing_letter

// Replaces `from`, which starts at character `at` of the unedited name, with `to`.
pub data Edit { kind: Kind, at: Size, from: List<Char>, to: List<Char> }

// Pairs the name's next `taken` characters with the mark's next `given`. If the two differ, `kind`
// says how.
pub data Step { kind: Kind, taken: Size, given: Size }

// The name after these edits, or none if they overlap, are out of order or misquote the name.
pub spec fn edited(name: [Char], edits: [Edit]) -> [Char]? {
  last = edits.last() else return name
  end = last.at + last.from.size
  if end > name.size or name[last.at..end] != last.from { return none }
  before = try edited(name[..last.at], edits[..edits.size - 1])
  before + last.to + name[end..]
}

// What each kind says about the characters that it replaces.
pub spec fn describes(kind: Kind, from: [Char], to: [Char]) -> Bool {
  match kind {
    :added_words | :ending => to.size == 0
    :separator => to.size == 0 and from.size == 1 and is_separator(from[0])
    :lookalike => look_alike(from, to)
    :swapped => from.size == 2
      and to.size == 2
      and look_alike(from[..1], to[1..])
      and look_alike(from[1..], to[..1])
    :wrong_letter => from.size == 1 and to.size == 1 and not look_alike(from, to)
    :extra_letter => from.size == 1 and to.size == 0 and not is_separator(from[0])
    :missing_letter => from.size == 0 and to.size == 1
  }
}

// Added words are never inside the mark. After it, one edit takes all that comes before the name's
// ending, and another takes the rest. This one lies from `at` to `end`, after `spelled` letters.
pub spec fn is_in_place(
  name: [Char],
  ending_at: Int,
  mark: [Char],
  kind: Kind,
  at: Int,
  end: Int,
  spelled: Int,
) -> Bool {
  match kind {
    :added_words => spelled == 0 or (spelled == mark.size and end == max(at, ending_at))
    :ending => spelled == mark.size and ending_at <= at and end == name.size
    else => spelled < mark.size
  }
}

// Each edit's kind is true of it.
pub spec fn are_true_edits(name: [Char], ending_at: Int, mark: [Char], edits: [Edit]) -> Bool {
  every index, change in edits {
    spelled = change.at + edits[..index].sum(each => each.to.size - each.from.size)
    end = change.at + change.from.size
    describes(change.kind, change.from, change.to)
      and is_in_place(name, ending_at, mark, change.kind, change.at, end, spelled)
  }
}

// The step starts after `at` characters of the name and `spelled` of the mark, and its kind is true
// of those that it pairs.
pub spec fn is_true_step(name: [Char], mark: [Char], at: Int, spelled: Int, step: Step) -> Bool {
  0 <= at <= name.size - step.taken
    and 0 <= spelled <= mark.size - step.given
    and describes(step.kind, name[at..at + step.taken], mark[spelled..spelled + step.given])
}

pub spec fn are_true_steps(
  name: [Char],
  ending_at: Int,
  mark: [Char],
  at: Int,
  spelled: Int,
  steps: [Step],
) -> Bool {
  first = steps.first() else return true
  is_true_step(name, mark, at, spelled, first)
    and is_in_place(name, ending_at, mark, first.kind, at, at + first.taken, spelled)
    and are_true_steps(name, ending_at, mark, at + first.taken, spelled + first.given, steps[1..])
}

pub spec fn is_typo(kind: Kind) -> Bool {
  kind is :swapped | :wrong_letter | :extra_letter | :missing_letter
}

// Returns the edits for steps that cover the name and the mark. They spell the mark however the
// steps were chosen.
pub fn of_steps(name: [Char], mark: [Char], steps: [Step]) -> List<Edit> {
  require steps.sum(step => step.taken) == name.size
  require steps.sum(step => step.given) == mark.size
  claim edited(name, result) == mark
  claim every change in result { change.from != change.to }
  claim every ending_at: Int {
    if are_true_steps(name, ending_at, mark, 0, 0, steps) {
      are_true_edits(name, ending_at, mark, result)
    }
  }

  claim result.count(change => is_typo(change.kind)) <= steps.count(step => is_typo(step.kind))

  var edits = List<Edit>(), at: Size = 0, spelled: Size = 0
  for index, step in steps {
    invariant at == steps[..index].sum(each => each.taken) and at <= name.size
    invariant spelled == steps[..index].sum(each => each.given) and spelled <= mark.size
    invariant edited(name[..at], edits) == mark[..spelled]
    invariant spelled == at + edits.sum(each => each.to.size - each.from.size)
    invariant every ending_at: Int {
      if are_true_steps(name, ending_at, mark, 0, 0, steps) {
        are_true_edits(name, ending_at, mark, edits)
          and are_true_steps(name, ending_at, mark, at, spelled, steps[index..])
      }
    }

    invariant edits.count(change => is_typo(change.kind))
      <= steps[..index].count(each => is_typo(each.kind))

    from = name[at..at + step.taken]
    to = mark[spelled..spelled + step.given]
    if from != to { edits.push(Edit { kind: step.kind, at, from, to }) }
    at += step.taken
    spelled += step.given
  }

  edits
}
