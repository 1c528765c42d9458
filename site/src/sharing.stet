// Sends a lane as a link, and opens one that has been sent.
import browser
import icons { Icon }
import router
import widgets/dialog { Dialog }
import widgets/toasts
import ./game
import ./own_lanes { full_reason }
import ./rules/design { Design }
import ./rules/link { Challenge }
import ./saves

live page_address: Text = router.url.cut('#').0

task open_link {
  restart on router.fragment()

  fragment = router.fragment()
  if fragment.is_empty() { return }

  // The link leaves the address, so that reloading doesn't open it again.
  router.replace(Href.on_this_site(@page_address) else "/")
  refuse.stop()
  challenge =
    link.read(fragment) else return refuse("That link doesn't hold a lane that can be won.")
  key = saves.receive(challenge) catch _ { return refuse(full_reason) }
  game.open_lane(key)
}

// A link may open in a tab that nobody is looking at yet, so this stays until it's dismissed.
action refuse(reason: Text) {
  restart if running

  _ = await toasts.show_with_button(reason, "OK", kind: :error, duration: 0s)
}

pub view ShareButton(design: Design) {
  var address: Text? = none

  fn share() {
    best = game.best_plan else return
    challenge = Challenge.of(design, best.layout) else panic("the best plan doesn't win")
    @address = "{window.origin}{@page_address}#{link.write(challenge)}"
  }

  <button
    class="small"
    disabled={game.best_plan is none}
    aria-describedby={if game.best_plan is none { "unshared" }}
    on.click={share()}
  >
    <Icon name={icons.share_2}/>"Share"
  </button>
  if game.best_plan is none {
    <small id="unshared" class="muted">"To share this lane, first win it with three stars."</small>
  }
  if @address is some(shared) {
    <ShareDialog address={shared} on.close={@address = none}/>
  }
}

view ShareDialog(address: Str, on.close) {
  var notice = ""

  action copy_link() {
    skip if running

    is_copied = await Clipboard.write(address)
    @notice = if is_copied {
      "Copied."
    } else {
      "This browser wouldn't copy it. Select the link, and copy it yourself."
    }
  }

  <Dialog aria-label="Share this lane" on.close={on.close()}>
    <div class="help">
      <h2>"Share this lane"</h2>
      <p>"This link holds the lane, and your best plan for a friend to beat."</p>
      <label>"Link" <input readonly value={address}/></label>
      <div class="row">
        <button class="primary" autofocus on.click={copy_link()}>
          <Icon name={icons.clipboard}/>"Copy the link"
        </button>
        <button on.click={on.close()}>"Close"</button>
        <span role="status">{@notice}</span>
      </div>
    </div>
  </Dialog>
}
