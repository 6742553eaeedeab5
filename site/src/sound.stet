// The game's few noises, and the choice to turn them off.
import storage

pub type Cue = ride | wait | horn | delivery | win | cold

pub port Speaker {
  play(cue: Cue)
}

live setting = storage.slot("ride-the-gap.is-muted", false)
pub live is_muted = @setting.value

pub fn toggle() { @setting.set(not @is_muted) }

pub fn play(cue: Cue) {
  if not @is_muted { Speaker.play(cue) }
}
