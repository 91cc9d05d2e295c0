import widgets/dialog
import widgets/tooltips
import ./state/commands
import ./state/sound { Speaker, Tones }
import ./state/wheel
import ./views/board_view { BoardView }
import ./views/briefing_view { BriefingView, ShiftPicker }
import ./views/calls_view { CallsView, Earpiece }
import ./views/help_view { DeskButtons }
import ./views/hint_view { HintView }
import ./views/meter_view { MeterView }
import ./views/scroll_keeper { ScrollKeeper }
import ./views/tools_view { PanelPicker, ToolsView }

with Speaker = Tones {}

// Bringing something into view can scroll the page, so that's done only for the next shift's board.
claim before Window.scroll_into_view(id) { id == "board" }
claim before Window.scroll(id, _, _) { id != "html" }

view Page() {
  <main
    class="exchange dark"
    on.keydown={commands.press_key(event)}
    on.wheel={wheel.roll(event)}
    on.pointermove={wheel.follow_mouse(event)}
  >
    <div class="desk">
      <header class="masthead">
        <h1><span>"Uncross "</span>"the Switchboard"</h1>
        <p>"The night operator has left it in knots, and no call may be unplugged."</p>
      </header>
      <ShiftPicker/>
      <MeterView/>
      <div class="guidance"><Earpiece/><BriefingView/></div>
      <div class="extras"><DeskButtons/></div>
    </div>
    <div class="stage">
      <BoardView/>
      <PanelPicker/>
      <ToolsView/>
    </div>
    <div class="aside">
      <HintView/>
      <div class="listening"><CallsView/></div>
    </div>
    <ScrollKeeper/>
    <dialog.ConfirmDialog/>
    <tooltips.Tooltips/>
  </main>
}
