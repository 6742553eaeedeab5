// Plays the game's noises with Web Audio.
import browser
import ./sound { Cue, Speaker }

// The pitch is in hertz, and the times are in seconds.
data Note { pitch: F64, delay: F64 = 0.0, length: F64, volume: F64 }

// A browser allows sound only after a click or a key press, so this is made for the first note.
var audio: AudioContext? = none

pub data WebSpeaker {}

pub WebSpeaker is Speaker {
  fn play(self, cue: Cue) { play_notes(notes(cue)) }
}

fn play_notes(chosen: [Note]) {
  if @audio is none and window.supports("AudioContext") { @audio = AudioContext() }
  context = @audio else return
  for note in chosen { ring(context, note) }
}

fn notes(cue: Cue) -> List<Note> {
  match cue {
    :ride => [Note { pitch: 220.0, length: 0.09, volume: 0.09 }]
    :wait => [Note { pitch: 147.0, length: 0.09, volume: 0.09 }]
    :horn => [350.0, 440.0].map(pitch => Note { pitch, length: 0.3, volume: 0.1 })
    :delivery => tune([784.0, 1047.0])
    :win => tune([523.0, 659.0, 784.0, 1047.0, 1319.0])
    :cold => tune([392.0, 330.0, 262.0])
  }
}

fn tune(pitches: [F64]) -> List<Note> {
  List.filled_by(pitches.size, i => {
    Note { pitch: pitches[i], delay: F64(i) * 0.11, length: 0.5, volume: 0.12 }
  })
}

fn ring(context: AudioContext, note: Note) {
  start = context.current_time + note.delay
  tone = OscillatorNode(context, frequency: note.pitch, type: :triangle)
  volume = GainNode(context)
  volume.gain.set_value_at_time(note.volume, start)
  volume.gain.exponential_ramp_to_value_at_time(0.001, start + note.length)
  tone.connect(volume)
  volume.connect(context.destination)
  tone.start(start)
  tone.stop(start + note.length)
}
