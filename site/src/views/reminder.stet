// The reminder says why a choice can't be made. It's a toast, of which only one shows at a time.
// reminder.css keeps it out of the player's way.
import page
import widgets/toasts

// With the panel below the map, the reminder lies over the element that's given this id.
pub const anchor = "reminder-anchor"

// A plain toast can't be taken back, but one with a button goes when its action is stopped. That
// lets each reminder take the place of the last, and be announced afresh. The button is only there
// for that, so reminder.css hides it.
pub action show(text: Text) {
  restart if running

  _ = await toasts.show_with_button(text, "OK", duration: 5s)
}

// This is for when the clutch that it was about has gone from the panel.
pub fn dismiss() { show.stop() }

pub view Reminder() {
  var anchor_top = 0.0

  // Toasts are fixed to the window, so this keeps up with the anchor as the page scrolls.
  task follow_anchor {
    run while show.running

    loop {
      if page.rect("#{anchor}") is some(box) { @anchor_top = box.y }
      await Window.wait_for(["scroll", "resize"])
    }
  }

  <toasts.ToastList style.--anchor-top="{@anchor_top}px"/>
}
