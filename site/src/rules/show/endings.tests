test "the third bonk ends the act, and then nothing moves" {
  var show = Show(:high_street)
  show.bonks = 2
  follow(edit show, Vector(400.0, 420.0), 350)
  expect show.progress == :over(:nicked) and show.sausages.stolen == 0
  ended = copy show
  follow(edit show, Vector(900.0, 200.0), 10)
  expect show == ended
}

test "the act ends once the policeman has picked up every sausage" {
  var show = Show(:high_street)
  show.sausages = Sausages(12, Vector(1040.0, 410.0))
  show.sausages.drop_string()
  follow(edit show, Vector(235.0, 410.0), 2500)
  expect show.progress == :over(:empty_jawed) and show.sausages.confiscated == 12
}

test "the door stays shut until the act has had its laughs" {
  var show = Show(:high_street)
  root_policeman_aside(edit show)
  follow(edit show, Vector(1070.0, 430.0), 160)
  expect show.is_at_door() and show.progress == :sneaking

  show.cues.clear()
  for gag in Gag.all { show.play_gag(gag) }
  expect show.cues.count(cue => cue == :unlock) == 1
  follow(edit show, Vector(1070.0, 430.0), 150)
  expect show.progress == :over(:escaped) and show.sausages.stolen == 12
}

test "a blow just as the last link clears the door doesn't cost him that link" {
  var show = Show(:high_street)
  root_policeman_aside(edit show)
  follow(edit show, Vector(1070.0, 430.0), 160)
  open_door(edit show)
  follow(edit show, Vector(1070.0, 430.0), 24)
  set_policeman_walking(edit show, 1000.0)
  while show.progress == :leaving { show.tick(none) }
  expect show.cues.has(:swish)
  expect show.sausages.stolen == 12
}
