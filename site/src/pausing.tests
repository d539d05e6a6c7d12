// Stopping and starting play, and the sign that shows while it's stopped.
import test_tabs { BrowserTab, css, wait }
import ./helpers { aim_at, lead, open_act, position }
import ./rules/stage
import ./rules/vector { Vector }

with test_tabs

test "P pauses the show and starts it again" {
  tab = open_act()
  tab.press("p")
  wait(1s)
  tab.press("p")
  paused_at = position(tab, ".policeman").x
  expect paused_at.is_near(859.0, 2.0)
  wait(2s)
  expect position(tab, ".policeman").x == paused_at
}

test "Escape pauses it too, and starts it again" {
  tab = open_act()
  tab.click("Play")
  wait(500ms)
  tab.press("escape")
  paused_at = position(tab, ".policeman").x
  wait(1s)
  expect tab.is_visible("Paused") and position(tab, ".policeman").x == paused_at
  tab.press("escape")
  wait(1s)
  expect tab.count(css(".prompt")) == 0
  expect position(tab, ".policeman").x.is_near(paused_at + 59.0, 2.0)
}

test "however the show was stopped, it takes a fresh press to start it, and not a key's repeat" {
  set_time_limit(120s)
  key = each("up", "p")
  tab = open_act()
  for way in ["Pause", "Restart", "leaving the tab"] {
    tab.key_down(key)
    wait(200ms)
    expect tab.is_visible("Pause")
    if way == "leaving the tab" {
      tab.hide()
      tab.show()
    } else {
      tab.click(way)
    }

    tab.key_repeat(key)
    expect tab.is_visible("Play")
    tab.key_up(key)
  }
}

test "the crocodile stays put when Play is pressed, wherever the pointer has been" {
  tab = open_act()
  aim_at(tab, 900.0, 400.0)
  tab.click("Play")
  wait(1s)
  expect position(tab, ".crocodile") == Vector(235.0, 410.0) and tab.is_visible("Pause")
}

test "leaving the tab pauses the show, and lets go of a key that was held" {
  tab = open_act()
  tab.key_down("right")
  tab.hide()
  tab.show()
  wait(1s)
  expect position(tab, ".policeman").x < 805.0
  tab.press("p")
  wait(1s)
  expect position(tab, ".policeman").x > 850.0 and position(tab, ".crocodile").x < 260.0
}

// The top left and bottom right corners of something, in the picture's units.
fn corners(tab: BrowserTab, selector: Str) -> (Vector, Vector) {
  (box, picture) = (tab.bounding_box(css(selector)), tab.bounding_box(css(".picture")))
  scale = 1200.0 / picture.width
  corner = Vector(box.x - picture.x, box.y - picture.y) * scale
  (corner, corner + Vector(box.width, box.height) * scale)
}

test "the “Paused” sign covers no part of the crocodile" {
  set_time_limit(120s)
  tab = open_act()
  tab.set_frame_rate(20)
  for spot in [Vector(450.0, 590.0), Vector(700.0, 590.0), Vector(600.0, 250.0)] {
    lead(tab, spot.x, spot.y, 2s)
    tab.press("p")
    expect tab.is_visible("Paused") and position(tab, ".crocodile").distance_to(spot) < 5.0

    // Whatever is below y = 630 is behind the front of the booth.
    (sign, him) = (corners(tab, ".prompt"), corners(tab, "g:has(> .crocodile)"))
    expect sign.0.y > min(him.1.y, 630.0) or sign.1.y < him.0.y
  }
}

// He and his sausages are only ever drawn in the booth's opening, so this holds wherever they are.
test "either sign is wholly on the screen, and wholly outside the booth's opening" {
  set_time_limit(120s)
  tab = open_act()
  tab.set_frame_rate(20)
  for words in ["Pick up the crocodile", "Paused"] {
    for (width, height) in [(1280, 720), (390, 844), (667, 331)] {
      tab.resize(width, height)
      expect tab.texts(css(".prompt text"))[0] == words
      (top_left, bottom_right) = corners(tab, ".prompt")
      expect top_left.y > stage.cellar_bottom or bottom_right.y < stage.top

      box = tab.bounding_box(css(".prompt"))
      expect box.x >= 0.0 and box.x + box.width <= F64(width)
      expect box.y >= 0.0 and box.y + box.height <= F64(height)
    }

    lead(tab, 235.0, 410.0, 200ms)
    tab.press("p")
  }
}
