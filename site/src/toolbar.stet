// The buttons that float over the sky.
import icons { Icon }
import ./viewing

pub view Toolbar() {
  <div class="toolbar">
    <Tool label="Show the air" is_on={viewing.shows_air} on.use={viewing.toggle_air()}>
      <Icon name={icons.wind}/>
    </Tool>
  </div>
}

view Tool(label: Str, is_on: Bool? = none, children: view(), on.use) {
  <button class="icon" aria-label={label} data-tip={label} aria-pressed={is_on} on.click={on.use()}>
    children()
  </button>
}
