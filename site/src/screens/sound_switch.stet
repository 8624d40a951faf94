import icons { Icon }
import ../sound

pub view SoundSwitch(on.toggle) {
  <button
    type="button"
    aria-label="Mute"
    aria-pressed={sound.is_muted}
    on.click={
      sound.toggle()
      on.toggle()
    }
  >
    if sound.is_muted { <Icon name={icons.volume_x}/> } else { <Icon name={icons.volume_2}/> }
  </button>
}
