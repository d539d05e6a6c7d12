// Whole acts, played through the page as far as the curtain call.
import test_tabs { BrowserTab, becomes_true, css, open_tab, wait }
import ./helpers { aim_at, lead, open_act, position }

with test_tabs

// Runs into the policeman until the act is over.
fn blunder(tab: BrowserTab) {
  for _ in 0..60 {
    if tab.is_visible("Watch the replay") { return }
    lead(tab, position(tab, ".policeman").x, 350.0, 700ms)
  }
}

// Peeps out of each trapdoor in turn until the door opens, and goes once the policeman is clear.
fn make_for_the_door(tab: BrowserTab) {
  for turn in 0..30 {
    x = if turn % 2 == 0 { 450.0 } else { 900.0 }
    lead(tab, x, 585.0, 1500ms)
    if tab.is_visible("EXIT") { break }
    if (position(tab, ".policeman").x - x).abs() > 80.0 { lead(tab, x, 490.0, 400ms) }
    lead(tab, x, 585.0, 200ms)
  }

  lead(tab, 900.0, 585.0, 1500ms)
  expect becomes_true(20s, () => position(tab, ".policeman").x < 700.0)
  lead(tab, 1070.0, 430.0, 100ms)
}

fn triumph(tab: BrowserTab) {
  make_for_the_door(tab)
  expect becomes_true(6s, () => tab.is_visible("Watch the replay"))
}

test "while he hauls the string out, he's told to heave, and can't leave a link" {
  set_time_limit(120s)
  tab = open_act()
  tab.set_frame_rate(20)
  make_for_the_door(tab)
  expect tab.attribute(css(".leave-bait"), "aria-disabled") != "true"
  expect becomes_true(3s, () => position(tab, ".crocodile").x > 1065.0)
  expect tab.texts(css(".advice")) == ["Heave! Every link has to clear the door."]
  expect tab.attribute(css(".leave-bait"), "aria-disabled") == "true"
  expect tab.texts(css(".ledger")) == ["12 held"]
}

test "a getaway is counted out link by link, replayed and remembered" {
  set_time_limit(120s)
  tab = open_act()
  tab.set_frame_rate(20)
  triumph(tab)
  expect tab.is_visible("Not a sausage left!") and tab.texts(css(".ledger")) == ["12 stolen"]
  expect tab.texts(css(".count text")) == ["0", "of 12 links stolen"]
  wait(1750ms)
  expect tab.texts(css(".count text"))[0] == "5" and tab.count(css(".garland .sausage")) == 5
  wait(2s)
  expect tab.texts(css(".count text"))[0] == "12" and tab.count(css(".garland .sausage")) == 12

  wait(1500ms)
  expect tab.texts(css(".replay text"))[1..] == tab.texts(css(".loudest"))
  expect tab.count(css(".curtain.closed")) == 0
  wait(6s)
  expect tab.count(css(".curtain.closed")) == 2 and tab.texts(css(".count text"))[0] == "12"

  expect tab.texts(css(".earned b")) == ["Get away with some supper", "Get away with all 12 links"]
  laughs = tab.texts(css(".laughs"))[0]
  tab.click("On to act II")
  expect tab.is_visible("Beside the Seaside") and tab.count(css(".curtain.closed")) == 0

  tab.reload()
  expect tab.texts(css(".best")) == ["★★☆ 12 stolen, {laughs} laughs"]
  expect tab.texts(css(".suggested strong")) == ["Beside the Seaside"]
}

test "the links that he left behind aren't counted" {
  set_time_limit(120s)
  tab = open_act()
  tab.set_frame_rate(20)
  lead(tab, 400.0, 145.0, 800ms)
  lead(tab, 1000.0, 145.0, 3s)
  kept = tab.count(css(".piece .sausage")) - tab.count(css(".piece.dropped .sausage"))
  expect 0 < kept < 12

  triumph(tab)
  wait(2500ms)
  expect tab.is_visible("He got away!")
  expect tab.texts(css(".count text")) == ["{kept}", "of 12 links stolen"]
  expect tab.count(css(".garland .sausage")) == kept and tab.count(css(".pip.stolen")) == kept
  expect tab.count(css(".pip.dropped")) == tab.count(css(".piece.dropped .sausage"))
  expect tab.count(css(".pip")) == 12
  expect tab.texts(css(".earned b")) == ["Get away with some supper"]
}

test "three bonks steal nothing, and the replay shows the moment that it names" {
  set_time_limit(120s)
  tab = open_act()
  tab.set_frame_rate(20)
  blunder(tab)
  expect tab.is_visible("You’re nicked!") and tab.is_focused("Play it again")
  wait(2s)
  expect tab.texts(css(".count text"))[0] == "0" and tab.count(css(".pip")) == 12

  tab.click("Watch the replay")
  title = tab.texts(css(".loudest"))[0]
  lead_in = position(tab, ".crocodile")
  wait(2s)
  expect position(tab, ".crocodile") != lead_in
  expect becomes_true(2s, () => tab.texts(css(".caption")).any(words => words.starts_with(title)))
}

test "with every link confiscated there's no supper, no star and no best" {
  set_time_limit(120s)
  tab = open_act()
  tab.set_frame_rate(20)
  lead(tab, 1020.0, 290.0, 2500ms)
  for _ in 0..3 { tab.press("e") }
  aim_at(tab, 880.0, 400.0)
  expect becomes_true(10s, () => tab.texts(css(".bonks")) == ["1 of 3"])
  aim_at(tab, 880.0, 215.0)
  expect becomes_true(40s, () => tab.is_visible("No supper tonight!"))

  wait(2s)
  expect tab.texts(css(".ledger")) == ["12 confiscated"]
  expect tab.texts(css(".count text")) == ["0", "of 12 links stolen"]
  expect tab.texts(css(".stars span")) == ["☆", "☆", "☆"]
  expect tab.texts(css("button")) == ["Play it again", "Watch the replay", "Playbill"]
  tab.click("Playbill")
  expect tab.count(css(".best")) == 0 and tab.count(css(".ticket")) == 3
}

test "leaving in the middle of a replay starts clean, even with a key still down" {
  set_time_limit(120s)
  tab = open_act()
  tab.set_frame_rate(20)
  blunder(tab)
  tab.click("Watch the replay")
  tab.key_down("right")
  wait(3s)
  tab.click("Play it again")
  tab.click("Play")
  wait(1s)
  expect tab.count(css(".replay")) == 0 and position(tab, ".crocodile").x == 235.0
}

fn shows_the_booth(tab: BrowserTab, height: Int) -> Bool {
  booth = tab.bounding_box(css(".picture"))
  booth.y >= 0.0 and booth.y + booth.height <= F64(height)
}

test "on a phone, the booth is on the screen whenever something starts in it" {
  set_time_limit(120s)
  (width, height) = each((375, 553), (667, 331))
  tab = open_tab("/")
  tab.resize(width, height)
  tab.set_frame_rate(20)

  var missed = List<Text>()
  for step in [
    "Play act III: Over the Rooftops",
    "Play",
    "Restart",
    "the curtain",
    "Watch the replay",
    "Play it again",
  ] {
    if step == "the curtain" { blunder(tab) } else { tab.click(step) }
    wait(200ms)
    if not shows_the_booth(tab, height) { missed.push(step) }
  }

  expect missed == []
}
