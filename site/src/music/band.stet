// Plays the score through Web Audio.
import browser
import ./score { Note, Voice, step_seconds }

// Notes are handed to the browser this many seconds early, so that a slow frame can't trip the
// band.
const lead_seconds = 0.4

pub var is_playing = false

// A browser allows sound only after a click, so this is made at the first one.
var audio: AudioContext? = none

pub fn toggle() {
  if @audio is none and window.supports("AudioContext") { @audio = AudioContext() }
  @is_playing = not @is_playing
}

task perform {
  run while @is_playing and @audio is some(context)

  var step: Size = 0, due = 0.0
  loop {
    due = max(due, context.current_time)
    while due < context.current_time + lead_seconds {
      for note in score.notes_at(step) { sound(context, note, due) }
      step += 1
      due += step_seconds
    }

    // A hidden tab gets no frames, so the band rests while the procession does.
    _ = await Window.next_frame()
  }
}

table loudness(voice: Voice) -> F64 {
  :trumpet   => 0.075
  :trombone  => 0.085
  :tuba      => 0.2
  :bell      => 0.07
  :hand_drum => 0.16
  :bass_drum => 0.35
}

fn sound(context: AudioContext, note: Note, start: F64) {
  volume = GainNode(context, gain: 0)
  volume.connect(context.destination)
  if note.voice is :trumpet | :trombone | :tuba {
    blow(context, note, start, volume)
  } else {
    strike(context, note, start, volume)
  }
}

// A horn scoops up to its note, and grows brighter as it speaks.
fn blow(context: AudioContext, note: Note, start: F64, volume: GainNode) {
  end = start + (F64(note.steps) - 0.25) * step_seconds
  lips = OscillatorNode(context, type: :sawtooth)
  lips.frequency.set_value_at_time(note.hertz * 0.97, start)
  lips.frequency.exponential_ramp_to_value_at_time(note.hertz, start + 0.04)
  horn = BiquadFilterNode(context, type: :lowpass, q: 1.5)
  horn.frequency.set_value_at_time(note.hertz * 1.2, start)
  horn.frequency.exponential_ramp_to_value_at_time(note.hertz * 7.0, start + 0.05)
  horn.frequency.exponential_ramp_to_value_at_time(note.hertz * 3.5, end)
  volume.gain.set_target_at_time(loudness(note.voice), start, 0.012)
  volume.gain.set_target_at_time(0, end, 0.03)
  lips.connect(horn)
  horn.connect(volume)
  lips.start(start)
  lips.stop(end + 0.2)
}

// A drum's pitch falls as it dies away, and a bell's doesn't.
fn strike(context: AudioContext, note: Note, start: F64, volume: GainNode) {
  end = start + 0.25
  tone = OscillatorNode(context, type: :triangle)
  tone.frequency.set_value_at_time(note.hertz, start)
  if note.voice != :bell {
    tone.frequency.exponential_ramp_to_value_at_time(note.hertz * 0.5, end)
  }

  volume.gain.set_value_at_time(loudness(note.voice), start)
  volume.gain.exponential_ramp_to_value_at_time(0.001, end)
  tone.connect(volume)
  tone.start(start)
  tone.stop(end)
}
