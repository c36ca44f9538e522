// Finds the cheapest way to read a mark in a name. It's an edit distance in which the changes that
// fool a reader cost least, and the words around the mark cost the same however long they are.
import ./domains { is_separator }
import ./edits { Step }
import ./shapes { is_same_letter, joined, shape }

const lookalike_cost = 1
const swap_cost = 7
const typo_cost = 8
const separate_words_cost = 1
const joined_words_cost = 2

pub data Alignment { cost: Size, steps: List<Step> }

// The least cost of turning a start of the name into a start of the mark, and the last step.
data Cell { cost: Size, step: Step }

// How many letters can be swapped, wrong, extra or missing at this cost.
pub fn max_typos(cost: Int) -> Int { cost / min(swap_cost, typo_cost) }

// Looks for the mark in the first `searched` characters. The steps cover all of the name.
pub fn align(name: [Char], searched: Size, mark: [Char]) -> Alignment {
  require searched <= name.size

  grid = Grid.of(name[..searched], mark)
  costs = List.filled_by(searched + 1, end => grid.at(end, mark.size).cost + cost_after(name, end))
  end = costs.find_min_by(cost => cost) else panic("a mark can end somewhere")
  ending_at = end + (name[end..].find('.') else name.size - end)

  var steps = grid.steps_to(end, mark.size)
  steps.push(Step { kind: :added_words, taken: ending_at - end, given: 0 })
  steps.push(Step { kind: :ending, taken: name.size - ending_at, given: 0 })
  Alignment { cost: costs[end], steps }
}

fn cost_before(name: [Char], start: Int) -> Size {
  if start == 0 { return 0 }
  if is_separator(name[start - 1]) { separate_words_cost } else { joined_words_cost }
}

fn cost_after(name: [Char], end: Int) -> Size {
  if end == name.size or name[end] == '.' { return 0 }
  if is_separator(name[end]) { separate_words_cost } else { joined_words_cost }
}

// There's a row for each start of the name, and a column for each start of the mark.
type Grid { columns: Int, cells: List<Cell> = [] }

fn Grid.of(name: [Char], mark: [Char]) -> Grid {
  name_shapes = name.map(shape)
  mark_shapes = mark.map(shape)
  var grid = Grid { columns: mark.size + 1 }
  grid.cells.reserve((name.size + 1) * grid.columns)
  for row in 0..=name.size {
    words = Step { kind: :added_words, taken: row, given: 0 }
    grid.cells.push(Cell { cost: cost_before(name, row), step: words })
    for column in 1..=mark.size {
      var best =
        grid.extended(row, column, Step { kind: :missing_letter, taken: 0, given: 1 }, typo_cost)
      each_last_step(name[..row], name_shapes, mark[..column], mark_shapes, (step, cost) => {
        cell = grid.extended(row, column, step, cost)
        if cell.cost < best.cost { best = cell }
      })

      grid.cells.push(best)
    }
  }

  grid
}

// Offers each step that could take the last of this much of the name, with its cost.
fn each_last_step(
  name: [Char],
  name_shapes: [Char],
  mark: [Char],
  mark_shapes: [Char],
  offer: fn(Step, Size),
) {
  if name.is_empty() { return }
  (i, j) = (name.size - 1, mark.size - 1)
  if name_shapes[i] == mark_shapes[j] {
    cost = if is_same_letter(name[i], mark[j]) { 0 } else { lookalike_cost }
    offer(Step { kind: :lookalike, taken: 1, given: 1 }, cost)
  } else {
    offer(Step { kind: :wrong_letter, taken: 1, given: 1 }, typo_cost)
  }

  if is_separator(name[i]) {
    offer(Step { kind: :separator, taken: 1, given: 0 }, 0)
  } else {
    offer(Step { kind: :extra_letter, taken: 1, given: 0 }, typo_cost)
  }

  if i > 0 and joined(name[i - 1], name[i]) == mark_shapes[j] {
    offer(Step { kind: :lookalike, taken: 2, given: 1 }, lookalike_cost)
  }

  if j > 0 and joined(mark[j - 1], mark[j]) == name_shapes[i] {
    offer(Step { kind: :lookalike, taken: 1, given: 2 }, lookalike_cost)
  }

  if i > 0 and j > 0 and name[i - 1] == mark[j] and name[i] == mark[j - 1] {
    offer(Step { kind: :swapped, taken: 2, given: 2 }, swap_cost)
  }
}

fn Grid.at(self, row: Int, column: Int) -> Cell { @cells[row * @columns + column] }

// Returns what this cell would be if it were reached by `step`.
fn Grid.extended(self, row: Int, column: Int, step: Step, cost: Size) -> Cell {
  Cell { cost: @at(row - step.taken, column - step.given).cost + cost, step }
}

fn Grid.steps_to(self, last_row: Int, last_column: Int) -> List<Step> {
  var steps = List<Step>(), row = last_row, column = last_column
  while row > 0 or column > 0 {
    step = @at(row, column).step
    steps.push(step)
    row -= step.taken
    column -= step.given
  }

  steps.reverse()
  steps
}
