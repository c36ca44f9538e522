// Why an alignment's steps are true, and what its cost says about them.
part of alignment

// The cell's step is true, and its cost pays for any typo.
spec fn Grid.is_sound_cell(self, row: Int, column: Int, cell: Cell) -> Bool {
  step = cell.step
  if row == 0 and column == 0 { return true }
  is_true_step(@name, @mark, row - step.taken, column - step.given, step)
    and step.kind is not :ending
    and (step.kind is :added_words) == (column == 0)
    and @cells.get((row - step.taken) * @columns + column - step.given) is some(previous)
    and previous.cost + swap_cost * Int(is_typo(step.kind)) <= cell.cost
}

// If this much of the mark is there exactly, only the words before it cost anything.
spec fn Grid.is_cheap(self, row: Int, column: Int, cell: Cell) -> Bool {
  not reaches(@name, row, @mark, column) or cell.cost <= joined_words_cost
}

spec fn Grid.is_sound_at(self, row: Int, column: Int) -> Bool {
  if @cells.get(row * @columns + column) is some(cell) {
    @is_sound_cell(row, column, cell) and @is_cheap(row, column, cell)
  } else {
    true
  }
}

spec fn Grid.is_sound(self) -> Bool {
  @columns == @mark.size + 1 and every row in 0..@name.size + 1 {
    every column in 0..@columns { @is_sound_at(row, column) }
  }
}

proof fn true_steps_join(
  name: [Char],
  ending_at: Int,
  mark: [Char],
  at: Int,
  spelled: Int,
  first: [Step],
  then: [Step],
) {
  require are_true_steps(name, ending_at, mark, at, spelled, first)
  require are_true_steps(
    name,
    ending_at,
    mark,
    at + first.sum(step => step.taken),
    spelled + first.sum(step => step.given),
    then,
  )
  claim are_true_steps(name, ending_at, mark, at, spelled, first + then)

  if first.first() is some(step) {
    true_steps_join(name, ending_at, mark, at + step.taken, spelled + step.given, first[1..], then)
  }
}
