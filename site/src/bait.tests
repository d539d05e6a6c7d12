// Leaving bait, by the key and by the button.
import test_tabs { BrowserTab, becomes_true, css, open_tab, wait }
import ./helpers { lead, open_act, open_on_phone, position }
import ./rules/vector { Vector }

with test_tabs

fn ledger(tab: BrowserTab) -> Text { tab.texts(css(".ledger"))[0] }

test "a key that's held leaves one link, whether it's E, or Enter or Space on the button" {
  set_time_limit(120s)
  tab = open_act()
  tab.click("Play")
  tab.focus("Leave a link")
  for i, key in ["e", "enter", "space"] {
    tab.key_down(key)
    for _ in 0..3 {
      wait(50ms)
      tab.key_repeat(key)
    }

    tab.key_up(key)
    expect ledger(tab) == "{11 - i} held + {i + 1} dropped"
  }
}

test "E and P are left to the browser with Ctrl or Alt, but E still works with Shift" {
  tab = open_act()
  tab.click("Play")
  for keys in ["ctrl+e", "alt+e", "ctrl+p", "alt+p"] {
    tab.press(keys)
    expect ledger(tab) == "12 held" and tab.is_visible("Pause")
  }

  tab.press("shift+e")
  expect ledger(tab) == "11 held + 1 dropped"
}

test "a click or a tap on the button leaves one link" {
  tab = open_act()
  tab.click("Play")
  tab.click("Leave a link")
  expect ledger(tab) == "11 held + 1 dropped"
  tab.tap("Leave a link")
  expect ledger(tab) == "10 held + 2 dropped"
}

test "no link falls while play is stopped, or when it resumes" {
  tab = open_act()
  for _ in 0..2 {
    expect tab.attribute(css(".leave-bait"), "aria-disabled") == "true"
    tab.key_down("e")
    tab.point_at(css(".leave-bait"), 20.0, 10.0)
    tab.pointer_down()
    tab.pointer_up()
    tab.click("Play")
    tab.key_repeat("e")
    wait(200ms)
    tab.key_up("e")
    expect ledger(tab) == "12 held"
    expect tab.attribute(css(".leave-bait"), "aria-disabled") != "true"
    tab.click("Pause")
  }
}

test "a second finger leaves a link, and the first goes on steering" {
  set_time_limit(120s)
  (width, height) = each((390, 844), (844, 390))
  tab = open_on_phone(width, height)
  tab.tap("Play act I: The High Street")
  tab.finger_down(css(".picture"), 235.0, 480.0)
  wait(200ms)
  tab.finger_down(css(".leave-bait"), 20.0, 10.0, finger: 2)
  tab.finger_move(css(".leave-bait"), 50.0, 25.0, finger: 2)
  wait(300ms)
  expect position(tab, ".crocodile").distance_to(Vector(235.0, 410.0)) < 4.0
  tab.finger_up(finger: 2)
  tab.finger_move(css(".picture"), 300.0, 270.0)
  wait(1.5s)
  expect position(tab, ".crocodile").distance_to(Vector(300.0, 200.0)) < 4.0
  expect ledger(tab) == "11 held + 1 dropped"
}

test "bait has its own look, is shouted about, and sends the policeman the wrong way" {
  set_time_limit(120s)
  tab = open_act()
  tab.set_frame_rate(20)
  lead(tab, 350.0, 450.0, 500ms)
  tab.press("e")
  lead(tab, 200.0, 430.0, 500ms)
  expect ledger(tab) == "11 held + 1 dropped" and tab.texts(css(".tag")) == ["BAIT"]
  expect tab.count(css(".ribbon")) == 1 and tab.count(css(".piece .sausage")) == 12
  expect tab.is_visible("Your bait is down. Be out of sight when he pockets it.")
  expect becomes_true(4s, () => tab.has_text(css(".speech"), "He’s left some"))
  expect becomes_true(8s, () => tab.texts(css(".caption")).has("Wrong way! +6"))
  expect ledger(tab) == "11 held + 1 confiscated" and tab.count(css(".ribbon")) == 0
}

test "“Seen by” leaves out the children who can see only the bait" {
  set_time_limit(120s)
  tab = open_act()
  tab.set_frame_rate(20)
  lead(tab, 350.0, 450.0, 500ms)
  tab.press("e")
  expect tab.texts(css(".watchers")) == ["6 children"]
  lead(tab, 200.0, 430.0, 500ms)
  expect becomes_true(4s, () => tab.has_text(css(".speech"), "He’s left some"))
  expect tab.texts(css(".watchers")) == ["0 children"] and tab.count(css(".pointing")) == 6
  lead(tab, 268.0, 410.0, 1s)
  expect tab.texts(css(".watchers")) == ["1 child"] and tab.count(css(".pointing")) == 6
}

test "bait that's snatched back is drawn as one long string behind him" {
  set_time_limit(120s)
  tab = open_tab("/")
  tab.click("Play act III: Over the Rooftops")
  tab.set_frame_rate(20)
  lead(tab, 235.0, 410.0, 150ms)
  for _ in 0..21 {
    tab.press("e")
    wait(150ms)
  }

  expect ledger(tab) == "1 held + 21 dropped"
  lead(tab, 235.0, 370.0, 500ms)
  lead(tab, 247.0, 476.0, 1500ms)
  lead(tab, 235.0, 270.0, 1s)
  expect ledger(tab) == "22 held" and tab.count(css(".piece")) == 1
  lead(tab, 1000.0, 270.0, 1500ms)
  last_link = position(tab, ".piece .sausage:nth-child(22)")
  expect last_link.distance_to(position(tab, ".crocodile")) > 500.0
}
