// The logbook in the browser's storage, which every tab shares.
import storage
import ../boards/jobs { Job }
import ../rules/game { Game }
import ../rules/logbook { Logbook }
import ./other_tabs
import ./play

live saved = storage.slot("logbook", Logbook {}, on.outside_change: other_tabs.catch_up())
pub live logbook = @saved.value
pub live is_empty = @saved.found is none
pub live has_failed = @saved.has_failed

// The game as it was left, or a fresh one.
pub fn resume(job: Job) -> Game {
  if @logbook.entry(job) is some(entry) {
    Game.resume(job.deal(), entry.standing)
  } else {
    Game(job.deal())
  }
}

pub fn save() {
  (job, standing, is_won) = (play.job, play.game.standing(), play.is_won)
  @saved.change(it => it.write(job, standing, is_won))
}

// A key can clear the layout that's under a drag, which becomes a win if the page is reloaded.
task save_late_win {
  if play.is_won { save() }
}

// A tab that the browser has frozen doesn't hear of the others' saves.
task read_again_on_return {
  loop {
    await Window.wait_for(["visibilitychange"])
    @saved.read_again()
  }
}
