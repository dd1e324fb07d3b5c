// The dialog for naming a dancer and choosing its color. Each change takes effect at once.
import widgets/dialog
import ./cast { Color }
import ./choice

pub view Wardrobe(on.close) {
  <dialog.Dialog aria-label="Name and color" on.close={on.close()}>
    <form on.submit={on.close()}>
      <h2>"Name and color"</h2>
      <label>
        "Name"
        <input
          autofocus
          maxlength="12"
          autocomplete="off"
          value={choice.member.name}
          on.input={choice.change((edit member) => member.name = copy value)}
        />
      </label>
      <div class="swatches" role="group" aria-label="Color">
        for color in Color.all {
          <button
            type="button"
            class="plain"
            aria-label={color.label}
            aria-pressed={choice.member.color == color}
            style.background-color={color.swatch}
            on.click={choice.change((edit member) => member.color = color)}
          ></button>
        }
      </div>
      <footer><button class="primary">"Done"</button></footer>
    </form>
  </dialog.Dialog>
}
