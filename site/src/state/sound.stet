// The exchange's few sounds, which are made from plain tones.
import browser
import storage

live muting = storage.slot("muted", false)
pub live is_muted = @muting.value

// A browser allows sound only after a click or a key press, so this is made for the first tone.
var audio: AudioContext? = none

pub fn toggle() { @muting.set(not @is_muted) }

pub type Sound = knock | chime(clear_calls: Size) | ring

// This is a port so that a test can hear which sounds are played.
pub port Speaker {
  play(sound: Sound)
}

pub data Tones {}

pub Tones is Speaker {
  fn play(self, sound: Sound) {
    match sound {
      :knock => strike(150.0, loudness: 0.12, seconds: 0.07)
      :chime(clear_calls) => chime(clear_calls)
      :ring => ring()
    }
  }
}

pub fn play(sound: Sound) {
  if not @is_muted { Speaker.play(sound) }
}

// The note climbs a pentatonic scale as more of the calls come clear.
fn chime(clear_calls: Size) {
  step = clear_calls % 10
  semitones = 12 * (step / 5) + [0, 2, 4, 7, 9][step % 5]
  strike(392.0 * (F64(semitones) / 12.0).exp2(), loudness: 0.07, seconds: 0.6)
}

// A telephone rings twice, as its clapper beats between two bells.
fn ring() {
  for burst in [0.0, 0.6] {
    for beat in 0..8 {
      bell = if beat % 2 == 0 { 1175.0 } else { 1480.0 }
      strike(bell, loudness: 0.04, seconds: 0.45, delay: burst + 0.05 * F64(beat))
    }
  }
}

fn strike(frequency: F64, loudness: F64, seconds: F64, delay: F64 = 0.0) {
  if @audio is none and window.supports("AudioContext") { @audio = AudioContext() }
  context = @audio else return
  begins = context.current_time + delay
  tone = OscillatorNode(context, frequency: frequency, type: :triangle)
  volume = GainNode(context)
  volume.gain.set_value_at_time(loudness, begins)
  volume.gain.exponential_ramp_to_value_at_time(0.001, begins + seconds)
  tone.connect(volume)
  volume.connect(context.destination)
  tone.start(begins)
  tone.stop(begins + seconds)
}
