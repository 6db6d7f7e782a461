// Shows the game's reminder, and tells style.css where the advice is, so that it can lie over that.
import page
import widgets/toasts
import ../game

pub view Reminder() {
  var advice_top = 0.0

  task follow_advice {
    run while game.remind.running

    loop {
      if page.rect(".coach") is some(advice) { @advice_top = advice.y }
      await Window.wait_for(["scroll", "resize"])
    }
  }

  <toasts.ToastList style.--advice-top="{@advice_top}px"/>
}
