// The hint, the briefing and the calls change height in play. If the page then ended above the
// bottom of the window, the browser would scroll back, and move the board. So this unseen strut
// keeps the page as long as it has been scrolled, and gives the room up as it's scrolled back.
import browser

pub view ScrollKeeper() {
  var depth = 0.0

  task follow_scroll {
    var size = Window.size()
    loop {
      await Window.wait_for(["scroll", "resize"])

      // Another size of window has another layout, which may be far shorter.
      if Window.size() != size {
        (size, @depth) = (Window.size(), 0.0)
        await next_draw()
      }

      // A phone lets the page be pulled past its end, which mustn't lengthen it.
      page_height = F64(document.document_element.scroll_height)
      @depth = min(window.scroll_y + F64(size.1), page_height)
    }
  }

  <div style.height="{@depth}px"></div>
}
