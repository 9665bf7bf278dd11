expect of([]) == :nothing
expect of([Match { identifier: "a", distance: none, use_count: 1 }]) == :one("a")

test "a choice goes by distance, then by number of uses, then by spelling" {
  answer = of([
    Match { identifier: "rare_b", distance: none, use_count: 1 },
    Match { identifier: "rare_a", distance: none, use_count: 1 },
    Match { identifier: "usual", distance: none, use_count: 50 },
    Match { identifier: "far", distance: 900, use_count: 7 },
    Match { identifier: "tied_b", distance: 4, use_count: 2 },
    Match { identifier: "tied_a", distance: 4, use_count: 1 },
    Match { identifier: "here", distance: 0, use_count: 1 },
  ])

  :choice(options) = answer else panic("expected a choice")
  expect options.map(option => "{option.number} {option.identifier}")
    == ["1 here", "2 tied_b", "3 tied_a", "4 far", "5 usual", "6 rare_a", "7 rare_b"]
}
