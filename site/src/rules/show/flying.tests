import ../sausages { laid_out }

test "a snag holds the crocodile back, and snaps if he keeps tugging" {
  var show = snagged_show()
  caught = show.sausages.snagged() else panic("it's snagged")
  expect not follow(edit show, Vector(1000.0, 145.0), 65).has(:snap)
  expect show.crocodile.jaws().distance_to(caught.hook) < F64(caught.knot) * 30.0 + 1.0
  expect follow(edit show, Vector(1000.0, 145.0), 25).has(:snap)
  expect show.sausages.held() == caught.knot and show.sausages.dropped() == 12 - caught.knot
}

test "a blow beyond the hook leaves the string caught, and a bonk frees it" {
  var show = snagged_show()
  show.land_blow(show.sausages.pieces[0].knots[11].at)
  expect show.sausages.held() == 11 and show.sausages.snagged() is not none
  show.bonk()
  expect show.sausages.snagged() is none
}

test "moving about on a slack string doesn't strain it" {
  var show = snagged_show()
  follow(edit show, Vector(600.0, 145.0), 8)
  strain = show.sausages.snagged()?.strain

  // These are all within three links of the hook, which is the shortest tether.
  follow(edit show, Vector(each(520.0, 560.0, 600.0), each(180.0, 260.0)), 15)
  expect strain is not none and show.sausages.snagged()?.strain == strain
}

test "a snag slips off if he eases back" {
  var show = snagged_show()
  follow(edit show, Vector(1000.0, 145.0), 20)
  follow(edit show, Vector(600.0, 145.0), 40)
  expect show.sausages.snagged() is none and show.sausages.held() == 12
}

test "a piece that he snatches while he's hiding is reeled in, and doesn't leap out of sight" {
  var show = Show(:high_street)
  root_policeman_aside(edit show)
  follow(edit show, Vector(700.0, 460.0), 300)
  show.sausages = laid_out(12)
  show.sausages.drop_string()
  expect follow(edit show, Vector(700.0, 460.0), 1).has(:chomp)

  // The far end was lying at x = 440, and the hedge begins at 575.
  expect show.sausages.pieces[0].knots[12].at.x < 500.0
  follow(edit show, Vector(700.0, 460.0), 200)
  expect show.sausages.pieces[0].knots[12].at.x > 650.0
}

test "a piece that he adds to the string while he's hiding is reeled in, and doesn't leap either" {
  var show = Show(:high_street)
  root_policeman_aside(edit show)
  follow(edit show, Vector(700.0, 460.0), 300)
  show.sausages = laid_out(12)
  cut(edit show, 3)
  expect follow(edit show, Vector(700.0, 460.0), 1).has(:chomp) and show.sausages.held() == 12
  expect show.sausages.pieces[0].knots[12].at.x < 500.0
  follow(edit show, Vector(700.0, 460.0), 200)
  expect show.sausages.pieces[0].knots[12].at.x > 650.0
}
