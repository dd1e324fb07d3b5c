// The dialog that explains the lot.
import widgets/dialog
import widgets/shortcuts
import ./keys
import ./viewing

pub view Help() {
  <dialog.Dialog class="help" aria-label="How to play" on.close={viewing.toggle_help()}>
    <h2 tabindex="-1" autofocus>"How to play"</h2>
    <ul>
      <li><b>"Press and hold"</b> " a dancer to pinch it. Drag to bend it, or to lift an arm."</li>
      <li>
        <b>"With Clip,"</b> " tap a dancer to leave a pinch there. Tap the clip to take it off."
      </li>
      <li><b>"With String,"</b> " drag a head or a wrist to tie it. Tap the string to cut it."</li>
      <li><b>"Tap a button"</b> " on its front with Hand to open that vent."</li>
      <li><b>"Drag its fan"</b> " up or down for more or less air."</li>
      <li><b>"Tap its name"</b> " to turn it round."</li>
      <li><b>"Press Move"</b> " to have it change places with the dancer beside it."</li>
    </ul>
    <p>
      "Air comes in only at the fan, and leaves only through openings. A tube folds where its "
      "pressure is low. The fold blocks the air, swells from below, and climbs until the dancer "
      "whips straight."
    </p>
    <p>
      "A dancer takes any raised arm for a wave. It answers the nearest one in the direction it "
      "faces, just once, and then needs a few seconds to get its breath back."
    </p>
    <details>
      <summary>"Keyboard shortcuts"</summary>
      <p>"With Clip or String, choose a place, and then clip or tie it. The picture marks it."</p>
      <shortcuts.Sheet commands={keys.commands}/>
    </details>
    <footer>
      <button class="primary" on.click={viewing.toggle_help()}>"Back to the lot"</button>
    </footer>
  </dialog.Dialog>
}
