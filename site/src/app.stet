import widgets/tooltips
import ./board_view { BoardView }
import ./calls_view { CallsView }
import ./commands
import ./meter_view { MeterView }
import ./play
import ./shifts
import ./tools_view { PanelPicker, ToolsView }

view Page() {
  <main class="exchange dark" on.keydown={commands.press_key(event)}>
    <div class="desk">
      <header class="masthead">
        <h1><span>"Uncross "</span>"the Switchboard"</h1>
        <p>"The night operator has left it in knots, and no call may be unplugged."</p>
      </header>
      <section class="briefing">
        <h2><small>"{play.shift.time} "</small>{play.shift.title}</h2>
        <p>{shifts.advice(play.shift)}</p>
      </section>
      <div class="score"><MeterView/></div>
    </div>
    <div class="stage">
      <BoardView/>
      <PanelPicker/>
      <ToolsView/>
    </div>
    <div class="listening"><CallsView/></div>
    <tooltips.Tooltips/>
  </main>
}
