import browser
import widgets/toasts
import widgets/tooltips
import ./coach { Hint }
import ./deck { Deck }
import ./following  // This is here for its task.
import ./frames
import ./gauge { PressureKey }
import ./hands
import ./help { Help }
import ./keys
import ./second_press
import ./stage
import ./toolbar { Toolbar }
import ./viewing

view Page() {
  <main on.keydown={keys.press(event)} on.mount={second_press.watch()}>
    <div class="lot">
      <canvas
        role="img"
        aria-label="A row of tube dancers"
        style.cursor={hands.cursor}
        on.pointerdown={hands.press(event)}
        on.pointermove={hands.move(event)}
        on.pointerup={hands.lift(event)}
        on.pointercancel={hands.let_go(event.id)}
        on.mount={await frames.run(element)}
      ></canvas>
      <header>
        <h1>"The Waving Tube People"</h1>
        <Hint/>
        <Toolbar/>
        if viewing.is_paused {
          <button class="primary resume" on.click={viewing.resume()}>"Resume"</button>
        }
      </header>
    </div>
    <Ticker/>
    <Deck/>
    if viewing.is_helping { <Help/> }
    <toasts.ToastList/>
    <tooltips.Tooltips/>
  </main>
}

view Ticker() {
  <div class="ticker">
    if viewing.shows_air {
      <PressureKey/>
    } else {
      <p class="headline">{stage.chatter.headline else "No misunderstandings yet."}</p>
    }
    <p class="tally">
      "{stage.chatter.replies.with_noun("wave", "waves")} returned, {stage.chatter.mistakes} by mistake"
    </p>
  </div>
}
