import test_tabs { BrowserTab, css, open_blank_tab, open_tab, wait }
import ./rules/vector { Vector }

// Points at a place in the picture, whatever size it's drawn at.
pub fn aim_at(tab: BrowserTab, x: F64, y: F64) { tab.point_at(css(".picture"), x, y) }

// Reads where something is drawn from its transform, which begins "translate(X Y)".
pub fn position(tab: BrowserTab, selector: Str) -> Vector {
  transform = tab.attribute(css(selector), "transform") else panic("there's no transform")
  (inside, _) = (transform.strip_prefix("translate(") else "").cut(')')
  [x, y] =
    inside.words().list().filter_map(word => word.to_float()) else panic("it isn't a translation")
  Vector(x, y)
}

// Takes hold of the crocodile if need be, and leads him toward a place for a while.
pub fn lead(tab: BrowserTab, x: F64, y: F64, time: Duration) {
  aim_at(tab, x, y)
  tab.pointer_down()
  tab.pointer_up()
  wait(time)
}

pub fn open_act() -> BrowserTab {
  tab = open_tab("/")
  tab.click("Play act I: The High Street")
  tab
}

// Opens the playbill on a touch screen of this size.
pub fn open_on_phone(width: Int, height: Int) -> BrowserTab {
  tab = open_blank_tab()
  tab.add_touch_screen()
  tab.resize(width, height)
  tab.visit("/")
  tab
}
