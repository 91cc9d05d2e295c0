// A job is a board to clear: one of the night's shifts, or a random one for overtime.
import json { Json }
import random
import ../rules/chatter { Call }
import ./puzzle { Puzzle }
import ./shifts { Shift }

const overtime_script: Str = embed "story/overtime.txt"

// An overtime board is as large as one of the shifts' boards.
pub table Traffic | label: Str | like: Shift {
  quiet           | "Quiet"    | :midnight
  busy            | "Busy"     | :small_hours
  frantic         | "Frantic"  | :first_light
}

Traffic is Json

pub type Job = shift(Shift) | overtime(traffic: Traffic, seed: u32)
Job is Json

pub fn Job.deal(self) -> Puzzle {
  match self {
    :shift(shift) => shift.deal()
    :overtime(traffic, seed) => puzzle.deal(shifts.plan(traffic.like), :shuffling, seed)
  }
}

pub fn Job.calls(self) -> List<Call> {
  match self {
    :shift(shift) => shift.calls()
    :overtime(traffic, seed) => {
      var rng = random.new(seed)
      rng.sample(chatter.read_script(overtime_script), shifts.plan(traffic.like).cords)
    }
  }
}

pub fn Job.title(self) -> Text {
  match self {
    :shift(shift) => shift.title
    :overtime(traffic, _) => "{traffic.label} overtime"
  }
}

pub fn Job.briefing(self) -> Text {
  match self {
    :shift(shift) => shifts.briefing(shift)
    :overtime(_, _) =>
      "The knots are back. These boards are dealt at random, and every one can be cleared."
  }
}

pub fn Job.farewell(self) -> Text {
  match self {
    :shift(shift) => shifts.farewell(shift)
    :overtime(_, _) => "All clear. There's always another, if you aren't wanted at home."
  }
}

test "any seed deals an overtime board, with a different call on each cord" (
  traffic: Traffic,
  seed: u32,
) {
  job = Job.overtime(traffic, seed)
  expect Set.of(job.calls().map(call => call.says)).size == job.deal().start.cords.size
}
