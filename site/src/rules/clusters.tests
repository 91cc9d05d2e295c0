import ./helpers {
  cord, north_east, north_west, south_east, south_west, square, twisted_ladder, wired,
}

fn groups(panel_count: Size, pairs: [(Size, Size)]) -> List<List<Size>> {
  var used = List.filled(panel_count, 0), cords = List<Cord>()
  for (from, to) in pairs {
    cords.push(cord(from, used[from], to, used[to]))
    used[from] += 1
    used[to] += 1
  }

  find(wired(List.filled(panel_count, square(500, 500)), cords)).map(cluster => cluster.members)
}

const diamond: List<(Size, Size)> = [(0, 1), (1, 2), (2, 3), (3, 0), (0, 2)]
const triangle: List<(Size, Size)> = [(4, 5), (5, 6), (6, 4)]

test "a triangle is a cluster when it hangs by two cords, and not by one or three" {
  expect groups(7, diamond + triangle + [(1, 4), (3, 5)]) == [[4, 5, 6]]
  expect not groups(7, diamond + triangle + [(1, 4)]).has([4, 5, 6])
  expect groups(7, diamond + triangle + [(1, 4), (3, 5), (3, 6)]) == []
}

test "one panel on two cords isn't a cluster" { expect groups(4, diamond) == [] }

test "both halves of an even split are clusters" {
  halves = groups(6, [(0, 1), (1, 2), (2, 0), (3, 4), (4, 5), (5, 3), (0, 3), (1, 4)])
  expect halves == [[0, 1, 2], [3, 4, 5]]
}

test "a cluster's plugs are its own ends of the two cords" {
  expect find(twisted_ladder())
      .filter(cluster => cluster.members == [0, 1] or cluster.members == [2, 3])
      .map(cluster => cluster.plugs)
    == [
      (Plug { panel: 0, side: south_east }, Plug { panel: 1, side: north_east }),
      (Plug { panel: 3, side: north_west }, Plug { panel: 2, side: south_west }),
    ]
}
