// What's kept between visits: how each board was left, and how well it has ever been cleared.
import json { Json }
import ../boards/jobs { Job, Traffic }
import ../boards/shifts { Shift }
import ./game { Standing }

// `best` is the fewest moves that have cleared the board without a hint.
pub data Entry { job: Job, standing: Standing, is_cleared: Bool = false, best: Size? = none }
Entry is Json

// There's an entry for each shift that has been opened, and one for the latest overtime board.
pub data Logbook { current: Job = :shift(:ten_oclock), entries: List<Entry> = [] }
Logbook is Json

pub fn Logbook.entry(self, job: Job) -> Entry? { @entries.first_where(entry => entry.job == job) }

pub fn Logbook.overtime(self) -> Job? {
  @entries.map(entry => entry.job).first_where(job => job is :overtime(_, _))
}

// A win lights the lamp, and one without hints lowers the best score if it beats it.
spec fn follows(after: Entry, before: Entry, is_won: Bool) -> Bool {
  moves = after.standing.move_count
  is_record =
    is_won and after.standing.hint_count == 0 and (before.best is not some(best) or moves < best)
  after.is_cleared == (is_won or before.is_cleared)
    and after.best == if is_record { some(moves) } else { before.best }
}

pub fn Logbook.write(edit self, job: Job, standing: Standing, is_won: Bool) {
  spec before = old @entry(job) else Entry { job, standing }
  claim @current == job
  claim @entry(job) is some(after) and after.standing == standing and follows(after, before, is_won)

  // No other board's record is touched, except that a new overtime board replaces the last.
  claim every shift: Shift {
    job == :shift(shift) or @entry(:shift(shift)) == old @entry(:shift(shift))
  }

  claim if job is :overtime(_, _) { @overtime() == job }
  claim every traffic: Traffic {
    every seed: u32 {
      if job is :shift(_) {
        @entry(:overtime(traffic, seed)) == old @entry(:overtime(traffic, seed))
      }
    }
  }

  var entry = @entry(job) else Entry { job, standing }
  entry.update(standing, is_won)
  @entries.retain(other => not shares_page(other.job, job))
  @entries.push(entry)
  @current = job
}

fn shares_page(a: Job, b: Job) -> Bool { a == b or (a is :overtime(_, _) and b is :overtime(_, _)) }

fn Entry.update(edit self, standing: Standing, is_won: Bool) {
  // Tangling a board again, or starting it over, takes away nothing that was earned.
  claim @is_cleared == (is_won or old @is_cleared)
  claim if old @best is some(before) { @best is some(after) and after <= before }
  claim if not is_won or standing.hint_count > 0 { @best == old @best }

  @standing = standing
  if not is_won { return }
  @is_cleared = true
  if standing.hint_count == 0 {
    @best = min(standing.move_count, @best else standing.move_count)
  }
}
