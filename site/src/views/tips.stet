// Stet's tooltip hides on any scroll, even the one that brings the keyboard's focus into sight. So
// after that scroll, a tooltip of our own stands in for it.
import widgets/floating
import widgets/tooltips

const focused = "[data-tip]:focus-visible"

pub view Tips() {
  var stand_in: Text? = none

  action show_after_scroll() {
    restart if running

    // This wakes on a scroll or a press, and ends on a key. After a press, `hide` stops it.
    while not await Window.wait_for_input(false) {
      @stand_in = Window.find(focused, "data-tip").first()?.0
    }

    @stand_in = none
  }

  task follow_focus {
    loop {
      await Window.wait_for(["focusin"])
      @stand_in = none
      show_after_scroll()
    }
  }

  task hide {
    loop {
      await Window.wait_for(["pointerdown", "wheel", "popstate"])
      show_after_scroll.stop()
      @stand_in = none
    }
  }

  <tooltips.Tooltips/>
  if @stand_in is some(tip) {
    <floating.Panel
      id="stand-in-tip"
      anchor={:element(focused)}
      placement={floating.Placement { align: :center }}
    >
      <div role="tooltip">{tip}</div>
    </floating.Panel>
  }
}
