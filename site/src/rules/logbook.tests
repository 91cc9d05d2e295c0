fn after(move_count: Size, hint_count: Size) -> Standing {
  Standing { poses: [], move_count, hint_count }
}

test "the best score is the fewest moves that won without a hint" {
  var book = Logbook {}
  job = Job.shift(:midnight)
  book.write(job, after(3, 1), true)
  expect book.entry(job) == Entry { job, standing: after(3, 1), is_cleared: true }
  for (moves, is_won) in [(20, true), (12, true), (15, true), (2, false)] {
    book.write(job, after(moves, 0), is_won)
  }

  expect book.entries == [Entry { job, standing: after(2, 0), is_cleared: true, best: 12 }]
}

test "a new overtime board takes the last one's place, and leaves the shifts alone" {
  var book = Logbook {}
  book.write(:shift(:midnight), after(5, 0), true)
  book.write(:overtime(:quiet, 1), after(9, 0), true)
  book.write(:overtime(:busy, 2), after(0, 0), false)
  expect book.entries.map(entry => entry.is_cleared) == [true, false]
  expect book.overtime() == Job.overtime(:busy, 2) and book.current == Job.overtime(:busy, 2)
}
