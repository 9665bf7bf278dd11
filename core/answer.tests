expect of([]) == :nothing
expect of([Match { identifier: "a", distance: none }]) == :one("a")

test "a choice goes by distance, and otherwise keeps its order" {
  answer = of([
    Match { identifier: "usual", distance: none },
    Match { identifier: "far", distance: 900 },
    Match { identifier: "tied_b", distance: 4 },
    Match { identifier: "here", distance: 0 },
    Match { identifier: "rare_a", distance: none },
    Match { identifier: "rare_b", distance: none },
    Match { identifier: "tied_a", distance: 4 },
  ])

  :choice(options) = answer else panic("expected a choice")
  expect options.map(option => "{option.number} {option.identifier}")
    == ["1 here", "2 tied_b", "3 tied_a", "4 far", "5 usual", "6 rare_a", "7 rare_b"]
}
