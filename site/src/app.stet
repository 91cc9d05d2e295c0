import ./board_view { BoardView }
import ./calls_view { CallsView }
import ./meter_view { MeterView }
import ./play
import ./shifts

view Page() {
  <main class="exchange dark">
    <div class="desk">
      <header class="masthead">
        <h1><span>"Uncross "</span>"the Switchboard"</h1>
        <p>"The night operator has left it in knots, and no call may be unplugged."</p>
      </header>
      <section class="briefing">
        <h2><small>"{play.shift.time} "</small>{play.shift.title}</h2>
        <p>{shifts.advice(play.shift)}</p>
      </section>
      <div class="score"><MeterView/></div>
    </div>
    <div class="stage"><BoardView/></div>
    <div class="listening"><CallsView/></div>
  </main>
}
