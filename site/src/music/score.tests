expect tune.size == chords.size * steps_per_bar

test "the trumpets open on A and F, over the tuba's F" {
  notes = notes_at(0).map(note => (note.voice, note.hertz.round()))
  expect notes == [(:trumpet, 440.0), (:trumpet, 349.0), (:tuba, 87.0), (:bass_drum, 110.0)]
}

test "dashes hold a note, and the trombones take the second time round" {
  expect melody(56).map(note => note.steps) == [4, 4] and melody(57).is_empty()
  expect melody(128)[0].voice == :trombone and melody(128)[0].hertz.round() == 220.0
}
