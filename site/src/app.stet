import browser
import ./stage

view Page() {
  <main>
    <div class="lot">
      <canvas
        role="img"
        aria-label="A row of tube dancers"
        on.mount={await stage.run(element)}
      ></canvas>
      <h1>"The Waving Tube People"</h1>
    </div>
  </main>
}
