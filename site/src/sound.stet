// The game's sounds, which are all short glides of one tone.
import browser
import icons { Icon }
import storage

pub type Sound = swell(size: Int) | shrink(size: Int) | bump | whoosh | pearl | fanfare

// The pitch glides from one frequency to another, and the times are in seconds.
pub data Note { from: F64, to: F64, length: F64, delay: F64 = 0.0 }

fn notes(sound: Sound) -> List<Note> {
  match sound {
    :swell(size) => [Note { from: pitch(size) * 0.6, to: pitch(size), length: 0.22 }]
    :shrink(size) => [Note { from: pitch(size) * 1.7, to: pitch(size), length: 0.18 }]
    :bump => [Note { from: 150.0, to: 90.0, length: 0.12 }]
    :whoosh => [Note { from: 620.0, to: 110.0, length: 0.45 }]
    :pearl => arpeggio([1046.5, 1318.5, 1568.0], 0.07)
    :fanfare => arpeggio([392.0, 523.3, 659.3, 784.0, 1046.5], 0.11)
  }
}

// A bigger fish has a deeper voice.
table pitch(size: Int) -> F64 {
  2    => 659.3
  3    => 523.3
  4    => 440.0
  5    => 392.0
  else => 329.6
}

fn arpeggio(pitches: [F64], gap: F64) -> List<Note> {
  List.filled_by(pitches.size, i => Note {
    from: pitches[i],
    to: pitches[i],
    length: 0.5,
    delay: gap * F64(i),
  })
}

live muted = storage.slot("muted", false)

// Every note goes through this, so that a test can listen.
pub port Speaker {
  play(note: Note)
}

pub fn make(sound: Sound) {
  claim if old @muted.value { Speaker.play never called }

  if @muted.value { return }
  for note in notes(sound) { Speaker.play(note) }
}

// A browser allows sound only after a click or a key press, so this is made for the first one.
var audio: AudioContext? = none

pub data WebAudio {}

pub WebAudio is Speaker {
  fn play(self, note: Note) { play_aloud(note) }
}

fn play_aloud(note: Note) {
  if @audio is none and window.supports("AudioContext") { @audio = AudioContext() }
  context = @audio else return
  start = context.current_time + note.delay
  end = start + note.length
  tone = OscillatorNode(context, type: :sine)
  tone.frequency.set_value_at_time(note.from, start)
  tone.frequency.exponential_ramp_to_value_at_time(note.to, start + note.length * 0.6)

  volume = GainNode(context, gain: 0.0)
  volume.gain.set_value_at_time(0.001, start)
  volume.gain.exponential_ramp_to_value_at_time(0.16, start + 0.02)
  volume.gain.exponential_ramp_to_value_at_time(0.001, end)
  tone.connect(volume)
  volume.connect(context.destination)
  tone.start(start)
  tone.stop(end)
}

pub view MuteButton() {
  <button
    class="icon mute"
    aria-label={if @muted.value { "Turn sound on" } else { "Turn sound off" }}
    on.click={@muted.set(not @muted.value)}
  >
    <Icon name={if @muted.value { icons.volume_x } else { icons.volume_2 }}/>
  </button>
}
