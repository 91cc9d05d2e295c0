test "drafts work out often enough, and have what their plan asked for" {
  plan = each(
    Plan { panels: 4, cords: 5 },
    Plan { panels: 5, cords: 7 },
    Plan { panels: 6, cords: 9 },
    Plan { panels: 8, cords: 12, clusters: [3] },
    Plan { panels: 10, cords: 16, clusters: [4] },
    Plan { panels: 12, cords: 18, clusters: [3, 3] },
  )
  var rng = random.new(1)
  boards = List.filled_by(100, _ => try_draft(plan, edit rng)).filter_map(it => it)
  expect boards.size >= 15
  for board in boards {
    expect board.panels.size == plan.panels and board.cords.size == plan.cords
    expect clusters.find(board).size == plan.clusters.size
  }
}
