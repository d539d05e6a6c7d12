import ./rules/comedy { Gag }

test "the freshest gag has enough children to laugh at it, and doesn't deafen anyone" {
  gag = each(Gag.all)
  notes = for_cue(:laugh(gag, gag.fresh))
  expect notes.size > for_cue(:laugh(gag, 1)).size
  expect notes.all(note => note.to > 0.0 and note.volume < 0.1)
}

test "the tune goes round and round" {
  pitches =
    List.filled_by(2 * 48 * 11, barrel_organ).flat_map(notes => notes.map(note => note.from))
  expect pitches[..5] == [262.0, 262.0, 294.0, 294.0, 330.0] and pitches[..27] == pitches[27..]
}
