// Which shift this is, what to do in it, and where to go when it's done.
import icons { Icon }
import widgets/dialog
import ../boards/jobs { Traffic }
import ../boards/shifts { Shift }
import ../state/play
import ../state/saving

pub view ShiftPicker() {
  <nav aria-label="Shifts">
    for shift in Shift.all {
      <Lamp
        label={shift.time}
        tip={shift.title}
        is_current={play.job == :shift(shift)}
        is_cleared={saving.logbook.entry(:shift(shift))?.is_cleared else false}
        on.choose={play.open(:shift(shift))}
      />
    }
    <Lamp
      label="Extra"
      tip="Overtime, with random boards"
      is_current={play.job is :overtime(_, _)}
      on.choose={play.open_overtime()}
    />
  </nav>
}

view Lamp(label: Str, tip: Str, is_current: Bool, is_cleared: Bool = false, on.choose) {
  <button
    class="plain"
    aria-current={is_current}
    class.cleared={is_cleared}
    data-tip={if is_cleared { "{tip} (cleared)" } else { tip }}
    on.click={if not is_current { on.choose() }}
  >
    <i></i>
    {label}
  </button>
}

pub view BriefingView() {
  <section class="briefing" class.won={play.is_won}>
    <h2>{play.job.title()}</h2>
    <p>
      {if play.is_won { play.job.farewell() } else { play.job.briefing() }}
    </p>
    if saving.logbook.entry(play.job)?.best is some(best) {
      <p id="best">"Your best is {best.with_noun("move", "moves")}, with no hints."</p>
    }
    <div class="row">
      match play.job {
        :shift(shift) => if play.is_won { <Onward from={shift}/> }
        :overtime(_, _) => <Dealer/>
      }
      <button
        class="ghost"
        disabled={not play.game.has_moves_or_hints()}
        on.click={play.start_over()}
      >
        <Icon name={icons.refresh_ccw}/>
        "Start over"
      </button>
    </div>
  </section>
}

view Onward(from: Shift) {
  <button
    class="primary"
    on.click={
      if from.next() is some(next) { play.open(:shift(next)) } else { play.open_overtime() }

      // On a small screen, the player has scrolled past the board to reach this button.
      Window.scroll_into_view("board")
    }
  >
    if from.next() is some(next) { "On to {next.time}" } else { "Work overtime" }
    <Icon name={icons.arrow_right}/>
  </button>
}

view Dealer() {
  <div class="dealer" role="group" aria-label="Deal a new board">
    <small>"Deal a new board"</small>
    for traffic in Traffic.all {
      <button on.click={deal(traffic)}>{traffic.label}</button>
    }
  </div>
}

action deal(traffic: Traffic) {
  skip if running

  if await may_abandon() { play.deal_overtime(traffic) }
}

fn may_abandon() -> Bool {
  if play.is_won or play.game.has_nothing_to_lose() { return true }
  await dialog.confirm(
    "Give up this board?",
    detail: "Your moves on it will be lost.",
    accept: "Yes, deal another",
  )
}
