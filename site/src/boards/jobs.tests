// A save has a job and its poses, and the board is dealt again from the job. So what each job deals
// is part of the saved data's format. If one of these tests fails, the change would rewire games
// that people have saved. Give the new boards new jobs, and don't just paste in the new answers.
import codec
import sha256
import ../rules/board { Board, Plug }
import ../rules/names

fn socket_name(plug: Plug) -> Text { "{names.panel_letter(plug.panel)}{plug.side + 1}" }

// Each cord's two sockets, as they're labeled on the page.
fn wiring(board: Board) -> Text {
  board.cords.map(cord => "{socket_name(cord.from)}-{socket_name(cord.to)}").join(" ")
}

fn describe(board: Board) -> Text {
  panels = board.panels.map(it => {
    pose = it.pose
    "{it.sides} {it.radius} {pose.x} {pose.y} {pose.turn} {pose.is_flipped}"
  })

  "{wiring(board)}: {panels.join(", ")}"
}

// This also covers the panels' shapes, the start that a best score was set from, and the layout
// that a hint falls back on.
fn fingerprint(jobs: [Job]) -> Text {
  puzzles = jobs.map(job => job.deal())
  text = puzzles.map(it => "{describe(it.start)}\n{describe(it.solution)}").join("\n")
  codec.hex(sha256.sha256(text)[..8])
}

table released_wiring(shift: Shift) -> Str {
  :ten_oclock    => "B1-D1 A5-B6 A1-D4 B5-C4 A4-C1"
  :closing_time  => "C5-E2 B4-D1 A5-C4 A4-E1 A3-B3 A2-D2 B2-E5"
  :midnight      => "A3-F5 C5-F1 A2-C4 A5-E2 A1-B4 D6-E3 B5-C3 B3-D4 A6-D5"
  :small_hours   => "A4-B1 A3-C6 F5-G1 G2-H2 D2-H4 D3-F2 B5-C1 A2-H1 C5-E4 F1-H3 D1-E1 E5-H5"
  :dead_of_night => "A4-D3 B1-J3 A2-B3 F1-G3 H1-I1 C1-D2 F3-J1 F2-I5 I4-J4 B2-C5 A3-C6 E3-H4 E4-I8 G2-I6 E1-G1 C2-I3"
  :first_light   => "E3-F1 E4-I2 H3-J5 I3-J3 G2-I1 D2-F6 B3-C2 H2-K1 D3-E2 I4-L6 A2-J1 A4-C1 F5-K3 J4-K4 G1-L5 B2-L2 A1-B4 J2-L1"
}

test "the six shifts are dealt as they were when games were first saved" {
  for shift in Shift.all {
    expect wiring(Job.shift(shift).deal().start) == released_wiring(shift)
  }

  expect fingerprint(Shift.all.map(shift => Job.shift(shift))) == "e6cb5372d8061da8"
}

test "an overtime seed deals what it did when games were first saved" {
  expect wiring(Job.overtime(:quiet, u32.max_value()).deal().start)
    == "B2-D1 E3-F1 A5-F2 C4-F6 A4-D3 D2-F4 B3-F5 B4-C1 C3-E2"

  // A small change to the dealer alters only some boards, so this takes many, from all over the
  // range of seeds.
  seeds = List.filled_by(40, i => u32.wrap(i * 2_654_435_761))
  expect Traffic.all.map(traffic => fingerprint(seeds.map(seed => Job.overtime(traffic, seed))))
    == ["1f4aa5a0f523fbe3", "daa7e848282db890", "4efbc860c03474c1"]
}

test "the lowest overtime seeds deal what they did when games were first saved" {
  set_time_limit(120s)
  expect wiring(Job.overtime(:frantic, 29).deal().start)
    == "I1-K5 E2-L3 I2-L2 J6-L1 A1-B2 D2-E4 D4-K3 C5-J4 A3-I4 I3-J5 A2-C3 G4-L5 G5-J1 B1-C2 E3-F5 D1-F4 H4-I5 H3-K1"

  seeds = List.filled_by(500, i => u32(i))
  expect Traffic.all.map(traffic => fingerprint(seeds.map(seed => Job.overtime(traffic, seed))))
    == ["b50d5111587438f6", "f2f65ae83086192c", "609e7f22268875a2"]
}

// Some of the dealer's numbers decide very few boards. Each of these is one that the edit beside it
// would alter. To find one for another number, make the edit and compare the deals, seed by seed.
const borderline_boards: List<(Traffic, u32, Text)> = [
  (:frantic, 3153, "c0f92823020d6680"),   // `clearance` at 69.5
  (:frantic, 456, "0c3671ccc432dffb"),    // `clearance` at 70.5
  (:frantic, 17, "6a50ba2ecf7046d3"),     // `most_links` at 7
  (:frantic, 547, "0c519dafa026ef36"),    // `elbow_room` at 89
  (:quiet, 79, "05b57d5dfc6707c0"),       // `fit` trying 25 angles
  (:quiet, 92_099, "37d59da89369cdf0"),   // `fit` trying 9 sides
  (:quiet, 851_803, "d138fe420cf83a73"),  // `deal` asking for 2 tangles
  (:quiet, 4625, "e5186d2881eba2ce"),     // `deal` asking for 4 tangles
]

test "the boards at the edge of the dealer's limits are as they were when games were first saved" {
  for (traffic, seed, released) in borderline_boards {
    expect (seed, fingerprint([Job.overtime(traffic, seed)])) == (seed, released)
  }
}
