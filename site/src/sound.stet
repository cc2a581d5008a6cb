// Each loft rings its own note as its birds come home, a stray lands with a thud, and the whistle
// rises.
import browser
import storage

import ./rules/loft { Loft }

// Six notes of a pentatonic scale, in hertz, so that they sound well in any order.
table note_of(loft: Loft) -> F64 {
  :poppy    => 392.0
  :marigold => 440.0
  :fern     => 523.25
  :bluebell => 587.33
  :thistle  => 659.25
  :foxglove => 783.99
}

// A run of landings climbs through these multiples of the loft's note.
const arpeggio = [1.0, 1.5, 2.0]

var audio: AudioContext? = none
var chimes_rung = 0

live setting = storage.slot("sound", true)
pub live is_on = @setting.value

pub fn toggle() { @setting.set(not @is_on) }

// A browser allows sound only after a click or a key press, so call this from one.
pub fn wake() {
  if @audio is none and window.supports("AudioContext") { @audio = AudioContext() }
}

pub fn chime(loft: Loft) {
  play(note_of(loft) * arpeggio[@chimes_rung % arpeggio.size], 0.035, 0.7)
  @chimes_rung += 1
}

pub fn thud() { play(116.0, 0.1, 0.2) }

pub fn whistle() {
  if @is_on { Speaker.slide(1100.0, 2000.0, 0.06, 0.35) }
}

fn play(frequency: F64, loudness: F64, seconds: F64) {
  if @is_on { Speaker.play(frequency, loudness, seconds) }
}

// This is a port so that a test can listen.
pub port Speaker {
  play(frequency: F64, loudness: F64, seconds: F64)
  slide(from: F64, to: F64, loudness: F64, seconds: F64)
}

pub data BrowserSpeaker {}

pub BrowserSpeaker is Speaker {
  fn play(self, frequency: F64, loudness: F64, seconds: F64) { ring(frequency, loudness, seconds) }

  fn slide(self, from: F64, to: F64, loudness: F64, seconds: F64) {
    pipe(from, to, loudness, seconds)
  }
}

fn ring(frequency: F64, loudness: F64, seconds: F64) {
  context = @audio else return
  now = context.current_time
  tone = OscillatorNode(context, frequency: frequency, type: :triangle)
  volume = GainNode(context)
  volume.gain.set_value_at_time(loudness, now)
  volume.gain.exponential_ramp_to_value_at_time(0.0005, now + seconds)
  tone.connect(volume)
  volume.connect(context.destination)
  tone.start(now)
  tone.stop(now + seconds)
}

// Unlike a chime, this swells as it goes, or it would have died away before its pitch had moved.
fn pipe(from: F64, to: F64, loudness: F64, seconds: F64) {
  context = @audio else return
  now = context.current_time
  tone = OscillatorNode(context, frequency: from)
  tone.frequency.set_value_at_time(from, now)
  tone.frequency.exponential_ramp_to_value_at_time(to, now + seconds)
  volume = GainNode(context)
  volume.gain.set_value_at_time(0.0, now)
  volume.gain.linear_ramp_to_value_at_time(loudness, now + 0.7 * seconds)
  volume.gain.linear_ramp_to_value_at_time(0.0, now + seconds)
  tone.connect(volume)
  volume.connect(context.destination)
  tone.start(now)
  tone.stop(now + seconds)
}
