// The boards of one night, from the easiest to the hardest.
import json { Json }
import ../rules/chatter { Call }
import ./puzzle { Mischief, Puzzle }
import ./sketch { Plan }

const ten_oclock_script: Str = embed "story/ten_oclock.txt"
const closing_time_script: Str = embed "story/closing_time.txt"
const midnight_script: Str = embed "story/midnight.txt"
const small_hours_script: Str = embed "story/small_hours.txt"
const dead_of_night_script: Str = embed "story/dead_of_night.txt"
const first_light_script: Str = embed "story/first_light.txt"

pub table Shift | time: Str | title: Str         | mischief: Mischief | seed: Int {
  ten_oclock    | "10 pm"   | "A missing marrow" | :turning           | 5
  closing_time  | "11 pm"   | "Closing time"     | :flipping          | 1
  midnight      | "12 am"   | "The river rises"  | :shuffling         | 3
  small_hours   | "2 am"    | "A twist"          | :twisting          | 1
  dead_of_night | "4 am"    | "Dead of night"    | :shuffling         | 1
  first_light   | "6 am"    | "First light"      | :shuffling         | 1
}

Shift is Json

pub table plan(shift: Shift) -> Plan {
  :ten_oclock    => Plan { panels: 4, cords: 5 }
  :closing_time  => Plan { panels: 5, cords: 7 }
  :midnight      => Plan { panels: 6, cords: 9 }
  :small_hours   => Plan { panels: 8, cords: 12, clusters: [3] }
  :dead_of_night => Plan { panels: 10, cords: 16, clusters: [4] }
  :first_light   => Plan { panels: 12, cords: 18, clusters: [3, 3] }
}

table script(shift: Shift) -> Str {
  :ten_oclock    => ten_oclock_script
  :closing_time  => closing_time_script
  :midnight      => midnight_script
  :small_hours   => small_hours_script
  :dead_of_night => dead_of_night_script
  :first_light   => first_light_script
}

pub table briefing(shift: Shift) -> Str {
  :ten_oclock    => "No cord may cross another, or run across a panel. Pick each panel and turn it by its brass ring. You can drag it about, too."
  :closing_time  => "Sockets keep their order. If no turn will sort a panel out, flip it, and the order reverses."
  :midnight      => "Now they're all out of place. Drag each panel near the ones that it's wired to, then turn and flip."
  :small_hours   => "The green panels are a cluster, which hangs by just two cords. Pick one, and turn the whole cluster over."
  :dead_of_night => "Sort the cluster out in a corner of its own. Its halo lets you drag or turn it as one piece."
  :first_light   => "Two clusters, and the whole village awake. Start with the panels that have the most cords."
}

pub table farewell(shift: Shift) -> Str {
  :ten_oclock    => "Every line is clear. So far the night has lost a marrow, a goat and an operator."
  :closing_time  => "All clear. You really shouldn't be listening, but the river is coming up."
  :midnight      => "All clear. Somebody ought to tell the station which bishop is which."
  :small_hours   => "All clear. Somewhere in the dark, a motorcycle is gathering speed."
  :dead_of_night => "All clear. Now that it's quiet, you can hear the snoring too."
  :first_light   => "The sun is up, and there's not a crossed line in Little Harrow. Go home to bed."
}

pub fn Shift.calls(self) -> List<Call> { chatter.read_script(script(self)) }

pub fn Shift.deal(self) -> Puzzle { puzzle.deal(plan(self), @mischief, @seed) }

pub fn Shift.next(self) -> Shift? { Shift.all.get(Int(self) + 1) }
