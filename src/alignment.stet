// Finds the cheapest way to read a mark in a name. It's an edit distance in which the changes that
// fool a reader cost least, and the words around the mark cost the same however long they are.
part proofs/alignment

import ./edits { Step, are_true_steps, is_true_step, is_typo }
import ./shapes { has_shape, is_double_letter, is_same_letter, joined, shape }
import ./spelling { is_separator }

const lookalike_cost = 1
const swap_cost = 7
const typo_cost = 8
const separate_words_cost = 1
const joined_words_cost = 2

// The most that the words on both sides of a mark can cost.
pub const max_words_cost = 2 * joined_words_cost

pub data Alignment { cost: Size, steps: List<Step> }

// The least cost of turning a start of the name into a start of the mark, and the last step.
data Cell { cost: Size, step: Step }

// How many letters can be swapped, wrong, extra or missing at this cost.
pub fn max_typos(cost: Int) -> Int { cost / min(swap_cost, typo_cost) }

// The name's first `end` characters finish with the mark's first `size`, apart from separators.
pub spec fn reaches(name: [Char], end: Int, mark: [Char], size: Int) -> Bool {
  if size <= 0 { return true }
  if end <= 0 or end > name.size or size > mark.size { return false }
  if is_separator(name[end - 1]) { return reaches(name, end - 1, mark, size) }
  is_same_letter(name[end - 1], mark[size - 1]) and reaches(name, end - 1, mark, size - 1)
}

// Looks for the mark in the first `searched` characters. The steps cover all of the name, and
// `ending_at` only divides those after the mark into added words and the ending. The two numbers
// are the same unless the mark has an ending of its own, or runs into the name's.
pub fn align(name: [Char], ending_at: Size, searched: Size, mark: [Char]) -> Alignment {
  require ending_at <= name.size and searched <= name.size and mark.size > 0
  claim are_true_steps(name, ending_at, mark, 0, 0, result.steps)
  claim swap_cost * result.steps.count(step => is_typo(step.kind)) <= result.cost
  claim every end in 0..searched + 1 {
    if reaches(name, end, mark, mark.size) { result.cost <= max_words_cost }
  }

  grid = Grid.of(name, searched, mark)
  costs = List.filled_by(searched + 1, end => grid.at(end, mark.size).cost + cost_after(name, end))

  cheapest = costs.find_min_by(cost => cost) else panic("a mark can end somewhere")
  end = grid.without_trailing_separators(cheapest)
  rest_at = max(end, ending_at)

  steps = grid.steps_to(end, mark.size)
  after = [
    Step { kind: :added_words, taken: rest_at - end, given: 0 },
    Step { kind: :ending, taken: name.size - rest_at, given: 0 },
  ]

  proof true_steps_join(name, ending_at, mark, 0, 0, steps, after)
  Alignment { cost: costs[cheapest], steps: steps + after }
}

// Words in front of the mark cost something even if a dot sets them off, as in evil.acme.com.
fn cost_before(name: [Char], start: Int) -> Size {
  if start == 0 { return 0 }
  if is_separator(name[start - 1]) { separate_words_cost } else { joined_words_cost }
}

// Whatever follows a dot is free, since a reader takes it for the ending, as in acme.com.evil.net.
// It may even be one that the program doesn't know, such as .ne.jp.
fn cost_after(name: [Char], end: Int) -> Size {
  if end == name.size or name[end] == '.' { return 0 }
  if is_separator(name[end]) { separate_words_cost } else { joined_words_cost }
}

// There's a row for each start of the name, and a column for each start of the mark.
type Grid {
  columns: Int,
  cells: List<Cell> = [],
  name: ProofOnly<List<Char>>,
  mark: ProofOnly<List<Char>>,
}

fn Grid.of(name: [Char], searched: Size, mark: [Char]) -> Grid {
  require searched <= name.size
  claim result.is_sound() and result.name == name and result.mark == mark

  name_shapes = name[..searched].map(shape)
  mark_shapes = mark.map(shape)
  var grid = Grid { columns: mark.size + 1, name: proof_only(name), mark: proof_only(mark) }
  grid.cells.reserve((searched + 1) * grid.columns)
  for row in 0..searched + 1 {
    // A cell only depends on earlier ones, so adding more leaves it sound.
    invariant grid.cells.size == row * grid.columns and grid.is_sound()

    words = Step { kind: :added_words, taken: row, given: 0 }
    grid.add(row, 0, Cell { cost: cost_before(name, row), step: words })
    for column in 1..mark.size + 1 {
      grid.add(row, column, grid.cheapest(name[..row], name_shapes, mark[..column], mark_shapes))
    }
  }

  grid
}

fn Grid.add(edit self, row: Int, column: Int, cell: Cell) {
  proved require 0 <= row and 0 <= column < @columns and @cells.size == row * @columns + column
  proved require @is_sound() and @is_sound_cell(row, column, cell) and @is_cheap(row, column, cell)
  claim @is_sound() and identical(self, Grid { ..old self, cells: old @cells + [cell] })

  @cells.push(cell)
}

// Returns the cell for this much of the name and the mark.
fn Grid.cheapest(
  self,
  name: [Char],
  name_shapes: [Char],
  mark: [Char],
  mark_shapes: [Char],
) -> Cell {
  proved require name.is_prefix_of(@name) and mark.is_prefix_of(@mark) and mark.size > 0
  proved require name.size <= name_shapes.size
    and every i, c in name { has_shape(c, name_shapes[i]) }
  proved require mark.size <= mark_shapes.size
    and every i, c in mark { has_shape(c, mark_shapes[i]) }
  proved require @is_sound()
  claim @is_sound_cell(name.size, mark.size, result) and @is_cheap(name.size, mark.size, result)

  (row, column) = (name.size, mark.size)
  prove row == 0 or (@is_sound_at(row - 1, column) and @is_sound_at(row - 1, column - 1))
  var best = @extended(row, column, Step { kind: :missing_letter, taken: 0, given: 1 }, typo_cost)
  each_last_step(name, name_shapes, mark, mark_shapes, (step, cost) => {
    invariant @is_sound_cell(row, column, best)

    cell = @extended(row, column, step, cost)
    if cell.cost < best.cost { best = cell }
  })

  best
}

// Offers each step that could take the last of this much of the name, with its cost.
fn each_last_step(
  name: [Char],
  name_shapes: [Char],
  mark: [Char],
  mark_shapes: [Char],
  offer: fn(Step, Size),
) {
  if name.is_empty() { return }
  (i, j) = (name.size - 1, mark.size - 1)
  if name_shapes[i] == mark_shapes[j] {
    // An unchanged letter needs no kind of its own, since `edits.of_steps` makes no edit of it. Nor
    // is every free step unchanged: σ for ς costs nothing, but is shown as a lookalike.
    offer(Step { kind: :lookalike, taken: 1, given: 1 }, disguise_cost(name[i], mark[j]))
  } else {
    offer(Step { kind: :wrong_letter, taken: 1, given: 1 }, typo_cost)
  }

  if is_separator(name[i]) {
    offer(Step { kind: :separator, taken: 1, given: 0 }, 0)
  } else {
    offer(Step { kind: :extra_letter, taken: 1, given: 0 }, typo_cost)
  }

  if i > 0 and joined(name[i - 1], name[i]) == mark_shapes[j] {
    offer(Step { kind: :lookalike, taken: 2, given: 1 }, lookalike_cost)
  }

  if j > 0 and joined(mark[j - 1], mark[j]) == name_shapes[i] {
    cost = if is_double_letter(name[i]) { 0 } else { lookalike_cost }
    offer(Step { kind: :lookalike, taken: 1, given: 2 }, cost)
  }

  if i > 0
      and j > 0
      and name_shapes[i - 1] == mark_shapes[j]
      and name_shapes[i] == mark_shapes[j - 1] {
    disguises = disguise_cost(name[i - 1], mark[j]) + disguise_cost(name[i], mark[j - 1])
    offer(Step { kind: :swapped, taken: 2, given: 2 }, swap_cost + disguises)
  }
}

// The two have the same shape.
fn disguise_cost(seen: Char, meant: Char) -> Size {
  if is_same_letter(seen, meant) { 0 } else { lookalike_cost }
}

fn Grid.at(self, row: Int, column: Int) -> Cell { @cells[row * @columns + column] }

// Returns what this cell would be if it were reached by `step`.
fn Grid.extended(self, row: Int, column: Int, step: Step, cost: Size) -> Cell {
  Cell { cost: @at(row - step.taken, column - step.given).cost + cost, step }
}

// The cheapest alignment can take in separators after the mark, as in acme-.com. This returns the
// row before them, so that they're removed as added words.
fn Grid.without_trailing_separators(self, last_row: Int) -> Int {
  proved require @is_sound() and 0 <= last_row <= @name.size and @mark.size > 0
  claim 0 <= result <= last_row and @at(result, @mark.size).step.given > 0
  claim @at(result, @mark.size).cost <= @at(last_row, @mark.size).cost

  var row = last_row
  while @at(row, @columns - 1).step.given == 0 { row -= 1 }
  row
}

fn Grid.steps_to(self, last_row: Int, last_column: Int) -> List<Step> {
  proved require @is_sound() and 0 <= last_row <= @name.size and 0 <= last_column < @columns
  proved require @at(last_row, last_column).step.given > 0
  claim every ending_at: Int { are_true_steps(@name, ending_at, @mark, 0, 0, result) }
  claim result.sum(step => step.taken) == last_row and result.sum(step => step.given) == last_column
  claim if @cells.get(last_row * @columns + last_column) is some(last) {
    swap_cost * result.count(step => is_typo(step.kind)) <= last.cost
  }

  var steps = List<Step>(), row = last_row, column = last_column
  while row > 0 or column > 0 {
    invariant 0 <= row <= last_row and 0 <= column <= last_column
    invariant column < last_column or row == last_row
    invariant row + steps.sum(step => step.taken) == last_row
      and column + steps.sum(step => step.given) == last_column
    invariant every ending_at: Int {
      are_true_steps(@name, ending_at, @mark, row, column, steps.reversed())
    }

    invariant if @cells.get(last_row * @columns + last_column) is some(last) {
      @cells.get(row * @columns + column) is some(cell)
        and cell.cost + swap_cost * steps.count(step => is_typo(step.kind)) <= last.cost
    }

    prove @is_sound_at(row, column)
    step = @at(row, column).step
    steps.push(step)
    row -= step.taken
    column -= step.given
  }

  steps.reverse()
  steps
}
