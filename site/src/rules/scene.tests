import ./helpers { cord, north_east, north_west, square, twisted_ladder, wired }

fn rounded(site: (Spot, Spot)) -> Text { points([site.0, site.1]) }

test "a crossing is marked where the cords meet" {
  expect rounded(site_of(:crossing(2, 3), twisted_ladder())) == "900,900 900,900"
}

test "cords that lie along each other are marked where they overlap" {
  panels = [square(300, 500), square(1100, 500), square(700, 500), square(1700, 500)]
  board = wired(panels, [cord(0, north_east, 1, north_west), cord(2, north_east, 3, north_west)])
  expect rounded(site_of(:crossing(0, 1), board)) == "900,450 900,450"
}

test "an overrun is marked from where the cord gets onto the panel to where it gets off" {
  var middle = square(850, 470)
  if each(false, true) { middle.pose = middle.pose.flipped() }
  board = wired([square(500, 500), square(1200, 500), middle], [cord(0, north_west, 1, north_west)])
  expect rounded(site_of(:overrun(0, 2), board)) == "770,450 930,450"
  expect rounded(site_of(:overrun(0, 0), board)) == "450,450 550,450"
}

test "an outline has the board's own sockets, and shows its back once it's flipped" {
  var board = twisted_ladder()
  board.arrange([board.panels[0].pose.flipped().turned(37)] + board.poses()[1..])
  drawn = outlines(board)
  expect drawn.map(outline => outline.shows_back()) == [true, false, false, false]
  for line in board.cords {
    expect ends(drawn, line) == (Spot.at(board.socket(line.from)), Spot.at(board.socket(line.to)))
  }
}

test "a panel of any shape is drawn with the edges and sockets that it's judged by" (panel: Panel) {
  drawn = outlines(wired([panel], []))[0]
  expect drawn.corners == panel.edges().map(edge => Spot.at(edge.from))
  expect drawn.shows_back() == panel.pose.is_flipped
  for side in 0..panel.sides { expect drawn.socket(side) == Spot.at(panel.socket(side)) }
}
