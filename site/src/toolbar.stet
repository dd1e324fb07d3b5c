// The buttons that float over the sky.
import icons { Icon }
import ./sound
import ./viewing

pub view Toolbar() {
  <div class="toolbar">
    <SkyButton label="Show the air" is_on={viewing.shows_air} on.use={viewing.toggle_air()}>
      <Icon name={icons.wind}/>
    </SkyButton>
    <SkyButton label="Slow motion" is_on={viewing.is_slow} on.use={viewing.toggle_slow()}>
      <Icon name={icons.snail}/>
    </SkyButton>
    <SkyButton label="Pause" is_on={viewing.is_paused} on.use={viewing.toggle_pause()}>
      <Icon name={icons.pause}/>
    </SkyButton>
    <SkyButton label="Sound" is_on={sound.is_on} on.use={sound.toggle()}>
      <Icon name={if sound.is_on { icons.volume_2 } else { icons.volume_x }}/>
    </SkyButton>
    <SkyButton label="How to play" on.use={viewing.toggle_help()}><b>"?"</b></SkyButton>
  </div>
}

view SkyButton(label: Str, is_on: Bool? = none, children: view(), on.use) {
  <button class="icon" aria-label={label} data-tip={label} aria-pressed={is_on} on.click={on.use()}>
    children()
  </button>
}
