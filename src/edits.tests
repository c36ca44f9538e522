test "only the steps that change something become edits" {
  steps = [
    Step { kind: :lookalike, taken: 2, given: 2 },
    Step { kind: :lookalike, taken: 2, given: 1 },
    Step { kind: :missing_letter, taken: 0, given: 1 },
    Step { kind: :ending, taken: 3, given: 0 },
  ]

  expect of_steps("acrn.io".char_list(), "acme".char_list(), steps) == [
    Edit { kind: :lookalike, at: 2, from: ['r', 'n'], to: ['m'] },
    Edit { kind: :missing_letter, at: 4, from: [], to: ['e'] },
    Edit { kind: :ending, at: 4, from: ['.', 'i', 'o'], to: [] },
  ]
}
