import test_tabs { becomes_true, css, open_tab, wait }
import ./helpers { aim_at, lead, position }
import ./rules/vector { Vector }

with test_tabs

test "the page opens on the set of the first act" {
  tab = open_tab("/")
  expect tab.has_text(css("svg"), "BUTCHER") and tab.count(css(".trapdoor")) == 2
}

test "nothing moves until the player takes hold, and then the crocodile follows the pointer" {
  tab = open_tab("/")
  aim_at(tab, 300.0, 200.0)
  wait(1s)
  expect position(tab, ".crocodile") == Vector(235.0, 410.0)
  tab.pointer_down()
  tab.pointer_up()
  wait(1.5s)
  expect position(tab, ".crocodile") == Vector(300.0, 200.0)
  expect tab.count(css(".piece .sausage")) == 12
}

test "he moves while a key is held, and stops when it's let go" {
  tab = open_tab("/")
  key = each("up", "w")
  tab.key_down(key)
  wait(300ms)
  tab.key_up(key)
  wait(1s)
  at = position(tab, ".crocodile")
  expect at.x == 235.0 and 240.0 < at.y < 290.0
}

test "P pauses the show and starts it again" {
  tab = open_tab("/")
  tab.press("p")
  wait(1s)
  tab.press("p")
  paused_at = position(tab, ".policeman").x
  expect paused_at.is_near(859.0, 2.0)
  wait(2s)
  expect position(tab, ".policeman").x == paused_at
}

test "leaving the tab pauses the show, and lets go of a key that was held" {
  tab = open_tab("/")
  tab.key_down("right")
  tab.hide()
  tab.show()
  wait(1s)
  expect position(tab, ".policeman").x < 805.0
  tab.press("p")
  wait(1s)
  expect position(tab, ".policeman").x > 850.0 and position(tab, ".crocodile").x < 260.0
}

test "the children point and shout once he shows himself, and the policeman turns a beat later" {
  tab = open_tab("/")
  lead(tab, 235.0, 410.0, 2s)
  expect tab.count(css(".bubble")) == 0 and tab.count(css(".pointing")) == 0

  lead(tab, 235.0, 150.0, 800ms)
  expect tab.texts(css(".bubble")) == ["He’s up in the AIR!"] and tab.count(css(".pointing")) == 6
  expect position(tab, ".spotted").distance_to(Vector(235.0, 150.0)) < 30.0
  expect tab.count(css(".policeman .leftward")) == 0 and tab.texts(css(".thought")) == ["Eh?"]
  wait(800ms)
  expect tab.count(css(".policeman .leftward")) == 1 and tab.texts(css(".thought")) == ["Aha!"]
  expect tab.attribute(css(".beam"), "transform")
    == "translate({position(tab, ".policeman").x} 500) scale(-1 1)"
}

test "a swoop sets the children laughing, and counts toward the door" {
  tab = open_tab("/")
  expect tab.texts(css(".door text")) == ["15", "laughs", "to open"]
  lead(tab, 300.0, 295.0, 500ms)
  lead(tab, 1000.0, 295.0, 1250ms)
  expect tab.texts(css(".caption")) == ["Over his head! +3"] and tab.count(css(".giggle")) == 6
  expect tab.texts(css(".door text")) == ["12", "laughs", "to open"]
}

test "a snag is pointed out, and the warning goes when he eases back" {
  tab = open_tab("/")
  lead(tab, 400.0, 145.0, 800ms)
  aim_at(tab, 1000.0, 145.0)
  expect becomes_true(2s, () => tab.is_visible("Snagged! Ease back!"))
  lead(tab, 580.0, 160.0, 700ms)
  expect not tab.is_visible("Snagged! Ease back!")
}
