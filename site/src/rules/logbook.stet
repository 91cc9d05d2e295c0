// What's kept between visits: how each board was left, and how well it has ever been cleared.
import json { Json }
import ../boards/jobs { Job }
import ./game { Standing }

// `best` is the fewest moves that have cleared the board without a hint.
pub data Entry { job: Job, standing: Standing, is_cleared: Bool = false, best: Size? = none }
Entry is Json

// There's an entry for each shift that has been opened, and one for the latest overtime board.
pub data Logbook { current: Job = :shift(:ten_oclock), entries: List<Entry> = [] }
Logbook is Json

pub fn Logbook.entry(self, job: Job) -> Entry? { @entries.first_where(entry => entry.job == job) }

pub fn Logbook.overtime(self) -> Job? {
  @entries.map(entry => entry.job).first_where(job => job is :overtime(_, _))
}

pub fn Logbook.write(edit self, job: Job, standing: Standing, is_won: Bool) {
  var entry = @entry(job) else Entry { job, standing }
  entry.update(standing, is_won)
  @entries.retain(other => not shares_page(other.job, job))
  @entries.push(entry)
  @current = job
}

fn shares_page(a: Job, b: Job) -> Bool { a == b or (a is :overtime(_, _) and b is :overtime(_, _)) }

fn Entry.update(edit self, standing: Standing, is_won: Bool) {
  // Tangling a board again, or starting it over, takes away nothing that was earned.
  claim @is_cleared == (is_won or old @is_cleared)
  claim if old @best is some(before) { @best is some(after) and after <= before }
  claim if not is_won or standing.hint_count > 0 { @best == old @best }

  @standing = standing
  if not is_won { return }
  @is_cleared = true
  if standing.hint_count == 0 {
    @best = min(standing.move_count, @best else standing.move_count)
  }
}
