// Which shift this is, what to do in it, and where to go when it's done.
import icons { Icon }
import widgets/dialog
import ./play
import ./shifts { Shift }

pub view ShiftPicker() {
  <nav aria-label="Shifts">
    for shift in Shift.all {
      <button
        class="plain"
        aria-current={shift == play.shift}
        data-tip={shift.title}
        on.click={if shift != play.shift { play.open(shift) }}
      >
        <i></i>
        {shift.time}
      </button>
    }
  </nav>
}

pub view BriefingView() {
  <section class="briefing" class.won={play.is_won}>
    <h2>{play.shift.title}</h2>
    <p>
      if play.is_won { {shifts.farewell(play.shift)} } else { {shifts.advice(play.shift)} }
    </p>
    <div class="row">
      if play.is_won and play.shift.next() is some(next) {
        <button class="primary" autofocus on.click={play.open(next)}>
          "On to {next.time}"
          <Icon name={icons.arrow_right}/>
        </button>
      }
      <button class="ghost" disabled={play.is_untouched} on.click={start_over()}>
        <Icon name={icons.refresh_ccw}/>
        "Start over"
      </button>
    </div>
  </section>
}

action start_over() {
  skip if running

  detail = "The panels go back to how you found them, and this can't be undone."
  if play.is_won
      or await dialog.confirm("Start this board over?", detail: detail, accept: "Yes, start over") {
    play.restart()
  }
}
