// "Sea Never Dry", a highlife for brass band, in F. A *step* is half a beat.
import ../rules/bearers
import ../town/clock

pub const step_seconds = F64(clock.seconds(bearers.beat_ticks)) / 2.0
const steps_per_bar = 8

// A digit is a degree of the scale, a dash holds the note before it, and a dot is a rest.
const tune: Text = "3.35-653"
  + "6-.86-.."
  + "7.79-876"
  + "5--.3-.."
  + "3.35-678"
  + "8-.68-6."
  + "7-6.4-2."
  + "3---...."
  + ".88.8-98"
  + "6-8-6-.."
  + ".55.5-65"
  + "3-5-3-.."
  + "4.46-654"
  + "7-.97-4."
  + "3-5.3--."
  + "........"

// The degree that each bar's chord is built on.
const chords: [Int; 16] = [1, 4, 5, 1, 1, 4, 5, 1, 4, 4, 1, 1, 2, 5, 1, 1]

pub type Voice = trumpet | trombone | tuba | bell | hand_drum | bass_drum

pub data Note { voice: Voice, hertz: F64, steps: Int = 1 }

pub fn notes_at(step: Size) -> List<Note> { melody(step) + harmony(step) + percussion(step) }

// Degree 1 is the F above middle C, and 8 is an octave above that.
fn pitch(degree: Int) -> F64 {
  semitones = [0, 2, 4, 5, 7, 9, 11][(degree - 1).floor_mod(7)] + (degree - 1).floor_div(7) * 12
  349.23 * (F64(semitones) / 12.0).exp2()
}

// The trumpets have the tune in thirds, and every other time round the trombones take it, lower.
fn melody(step: Size) -> List<Note> {
  at = step % tune.size
  degree = Int(tune[at].to_digit(10) else return [])
  steps = 1 + (tune.bytes[at + 1..].find_where(mark => mark != '-') else 0)
  (voice, top) = if step / tune.size % 2 == 0 {
    (Voice.trumpet, degree)
  } else {
    (Voice.trombone, degree - 7)
  }

  [Note { voice, hertz: pitch(top), steps }, Note { voice, hertz: pitch(top - 2), steps }]
}

fn harmony(step: Size) -> List<Note> {
  root = chords[step / steps_per_bar % chords.size]
  match step % steps_per_bar {
    0 => [Note { voice: :tuba, hertz: pitch(root - 14), steps: 2 }]
    3 => [Note { voice: :tuba, hertz: pitch(root - 12) }]
    4 => [Note { voice: :tuba, hertz: pitch(root - 10), steps: 2 }]
    2 | 6 => [Note { voice: :trombone, hertz: pitch(root - 5) }]
    else => []
  }
}

// The bell plays highlife's three strokes off the beat, and the hand drum fills the last bar.
fn percussion(step: Size) -> List<Note> {
  in_bar = step % steps_per_bar
  is_last_bar = step % tune.size >= tune.size - steps_per_bar
  var notes = List<Note>()
  if in_bar is 0 | 4 { notes.push(Note { voice: :bass_drum, hertz: 110.0 }) }
  if in_bar is 3 | 5 | 7 { notes.push(Note { voice: :bell, hertz: pitch(12) }) }
  if in_bar is 2 | 6 | 7 or is_last_bar {
    notes.push(Note { voice: :hand_drum, hertz: if in_bar % 3 == 0 { 230.0 } else { 310.0 } })
  }

  notes
}
