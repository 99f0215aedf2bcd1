// Plays notes, unless the player has turned the sound off.
import browser
import storage
import ./tunes { Note }

live setting = storage.slot("is_sound_on", true)
pub live is_on = @setting.value

// A browser allows sound only after a click or a key press, so this is made for the first note.
var audio: AudioContext? = none

pub fn switch() { @setting.set(not @is_on) }

pub fn play(notes: [Note]) {
  if notes.is_empty() or not @is_on { return }
  if @audio is none and window.supports("AudioContext") { @audio = AudioContext() }

  context = @audio else return
  for note in notes { play_note(context, note) }
}

fn play_note(context: AudioContext, note: Note) {
  start = context.current_time + note.delay
  end = start + note.length
  tone = OscillatorNode(context, type: :triangle)
  if note.voice == :horn { tone.type = :sawtooth }
  tone.frequency.set_value_at_time(note.pitch, start)
  tone.frequency.exponential_ramp_to_value_at_time(note.pitch * note.bend, end)

  // It fades in and out, since a sudden edge would click.
  volume = GainNode(context)
  volume.gain.set_value_at_time(0, start)
  volume.gain.linear_ramp_to_value_at_time(note.voice.volume, start + 0.008)
  volume.gain.set_value_at_time(note.voice.volume, start + note.length * 0.5)
  volume.gain.linear_ramp_to_value_at_time(0, end)
  tone.connect(volume)
  volume.connect(context.destination)
  tone.start(start)
  tone.stop(end)
}
