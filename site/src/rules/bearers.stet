// The six bearers, who are of different heights and dance as they go. Their arms take up the
// difference, so the coffin rides level. Heights are in the picture's centimeters, where the
// bearers are painted much larger than life.

pub const bearer_count = 6
pub const carry_height = 640

// They dip once on each beat of the band.
pub const beat_ticks = 32

const deepest_dip = 32
const shoulder_heights: [Int; bearer_count] = [470, 445, 460, 480, 450, 465]

pub type Bearer = Int where 0 <= it < bearer_count

// `reach` is how far above his shoulders a bearer holds the pole.
pub data Stance { shoulder: Int, reach: Int }

pub fn stance(bearer: Bearer, tick: Size) -> Stance {
  // All six hold the coffin at the same height, on every tick.
  claim result.shoulder + result.reach == carry_height

  // To do so, nobody has to let it down onto his head, or reach beyond the length of his arms.
  claim 140 <= result.reach <= 230

  into_beat = tick % beat_ticks
  dip = min(into_beat, beat_ticks - into_beat) * deepest_dip * 2 / beat_ticks
  standing = shoulder_heights[bearer]
  Stance { shoulder: standing - dip, reach: carry_height - standing + dip }
}

expect stance(0, 0).shoulder == 470 and stance(0, 16).shoulder == 438
