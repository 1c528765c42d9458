// What the page says about toads, and about how to play.
import icons { Icon }
import widgets/dialog { Dialog }
import widgets/shortcuts
import ./commands

pub view FieldNotes() {
  <ul class="notes" aria-label="How toads behave">
    <li>
      <Icon name={icons.ellipsis_vertical}/>
      "Toads walk straight for the pond, and later straight home. At a fence, they turn whichever way is closer to that heading."
    </li>
    <li>
      <Icon name={icons.chevron_right} class="shallow"/>
      "At a shallow angle, a toad follows the fence for up to 12 m."
    </li>
    <li>
      <Icon name={icons.x} class="steep"/>
      "At more than 60°, it gives up after about a meter, and turns back."
    </li>
    <li>
      <Icon name={icons.paint_bucket}/>
      "If it misses the tunnels, a volunteer has to carry it over in a bucket."
    </li>
    <li>
      <Icon name={icons.star} class="earned"/>
      "Tunnel half of them both ways for one star, three quarters for two, and all for three."
    </li>
  </ul>
}

pub view Help() {
  <Dialog aria-label="How to play" on.close={commands.close_help()}>
    <div class="help">
      <h2>"How to play"</h2>
      <p>
        "Click the lane to dig a tunnel, and drag across the grass to put up a fence. A fence that ends near a tunnel's mouth joins it. The same fences have to serve both trips."
      </p>
      <p>
        "Drag a post to move it, or drag a tunnel to move it with its fences. To join two fences, draw the second one toward the first, until its post touches. A blue ring marks a narrow gap that's still open. To take a piece back, click it and press Remove."
      </p>
      <p>
        "On a lane of your own, press Edit the lane. Then drag across the grass for a wall, or along the road for a water main. Drag a piece to move it, or its end to resize it."
      </p>
      <p>
        "Without a mouse, tab to the map and move with the arrows, holding Shift to go faster. Press Enter to take hold, and again to let go."
      </p>
      <shortcuts.Sheet commands={commands.listed}/>
      <button class="primary" on.click={commands.close_help()}>"Back to the toads"</button>
    </div>
  </Dialog>
}
