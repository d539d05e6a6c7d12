// Where the sign goes while play is stopped.
import test_tabs { BrowserTab, css, wait }
import ./helpers { lead, open_act, position }
import ./rules/stage
import ./rules/vector { Vector }

with test_tabs

// The top left and bottom right corners of something, in the picture's units.
fn corners(tab: BrowserTab, selector: Str) -> (Vector, Vector) {
  (box, picture) = (tab.bounding_box(css(selector)), tab.bounding_box(css(".picture")))
  scale = 1200.0 / picture.width
  corner = Vector(box.x - picture.x, box.y - picture.y) * scale
  (corner, corner + Vector(box.width, box.height) * scale)
}

test "the “Paused” sign covers no part of the crocodile" {
  set_time_limit(120s)
  tab = open_act()
  tab.set_frame_rate(20)
  for spot in [Vector(450.0, 590.0), Vector(700.0, 590.0), Vector(600.0, 250.0)] {
    lead(tab, spot.x, spot.y, 2s)
    tab.press("p")
    expect tab.is_visible("Paused") and position(tab, ".crocodile").distance_to(spot) < 5.0

    // Whatever is below y = 630 is behind the front of the booth.
    (sign, him) = (corners(tab, ".prompt"), corners(tab, "g:has(> .crocodile)"))
    expect sign.0.y > min(him.1.y, 630.0) or sign.1.y < him.0.y
  }
}

// He and his sausages are only ever drawn in the booth's opening, so this holds wherever they are.
test "either sign is wholly on the screen, and wholly outside the booth's opening" {
  set_time_limit(120s)
  tab = open_act()
  tab.set_frame_rate(20)
  for words in ["Pick up the crocodile", "Paused"] {
    for (width, height) in [(1280, 720), (390, 844), (667, 331)] {
      tab.resize(width, height)
      expect tab.texts(css(".prompt text"))[0] == words
      (top_left, bottom_right) = corners(tab, ".prompt")
      expect top_left.y > stage.cellar_bottom or bottom_right.y < stage.top

      box = tab.bounding_box(css(".prompt"))
      expect box.x >= 0.0 and box.x + box.width <= F64(width)
      expect box.y >= 0.0 and box.y + box.height <= F64(height)
    }

    lead(tab, 235.0, 410.0, 200ms)
    tab.press("p")
  }
}
