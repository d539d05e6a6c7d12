import test_tabs { BrowserTab, becomes_true, css, open_tab, wait }
import ./helpers { aim_at, lead, open_act, open_on_phone, position }
import ./rules/vector { Vector }

with test_tabs

test "the example in README.md goes as it says" {
  set_time_limit(120s)
  tab = open_act()
  tab.set_frame_rate(20)
  expect tab.is_visible("Pick up the crocodile") and tab.texts(css(".ledger")) == ["12 held"]
  tab.click("Play")

  // A reader may take a while between the steps.
  wait(each(0s, 6s))
  tab.press("e")
  expect tab.texts(css(".ledger")) == ["11 held + 1 dropped"]
  expect tab.is_visible("Your bait is down. Be out of sight when he pockets it.")
  tab.key_down("up")
  wait(2s)
  tab.key_up("up")
  expect tab.count(css(".pointing")) == 6 and tab.count(css(".bubble")) == 1
  expect tab.texts(css(".cover")) == ["In sight"] and tab.texts(css(".watchers")) == ["6 children"]
  tab.press("p")
  expect tab.is_visible("Paused")
}

test "nothing moves until the player takes hold, and then the crocodile follows the pointer" {
  tab = open_act()
  aim_at(tab, 300.0, 200.0)
  wait(1s)
  expect position(tab, ".crocodile") == Vector(235.0, 410.0)
  tab.pointer_down()
  tab.pointer_up()
  wait(1.5s)
  expect position(tab, ".crocodile") == Vector(300.0, 200.0)
  expect tab.count(css(".piece .sausage")) == 12
}

test "he moves while a key is held, and stops when it's let go" {
  tab = open_act()
  key = each("up", "w")
  tab.key_down(key)
  wait(300ms)
  tab.key_up(key)
  wait(1s)
  at = position(tab, ".crocodile")
  expect at.x == 235.0 and 240.0 < at.y < 290.0
}

test "opposite keys cancel out, until one is let go" {
  tab = open_act()
  tab.key_down("left")
  tab.key_down("right")
  wait(1s)
  expect position(tab, ".crocodile") == Vector(235.0, 410.0)
  tab.key_up("right")
  wait(1s)
  expect position(tab, ".crocodile") == Vector(124.0, 410.0)
}

test "the children point and shout once he shows himself, and the policeman turns a beat later" {
  tab = open_act()
  lead(tab, 235.0, 410.0, 2s)
  expect tab.count(css(".bubble")) == 0 and tab.count(css(".pointing")) == 0

  lead(tab, 235.0, 150.0, 800ms)
  expect tab.texts(css(".bubble")) == ["He’s up in the AIR!"] and tab.count(css(".pointing")) == 6
  expect tab.texts(css(".watchers")) == ["6 children"]
  expect position(tab, ".spotted").distance_to(Vector(235.0, 150.0)) < 30.0
  expect tab.count(css(".policeman .leftward")) == 0 and tab.texts(css(".thought")) == ["Eh?"]
  wait(800ms)
  expect tab.count(css(".policeman .leftward")) == 1 and tab.texts(css(".thought")) == ["Aha!"]
  expect tab.attribute(css(".beam"), "transform")
    == "translate({position(tab, ".policeman").x} 500) scale(-1 1)"
  expect tab.attribute(css(".beam"), "d") == "M 0 0 V -140 L 330 -259 V 0 Z"
  expect position(tab, ".aim") == position(tab, ".spotted")
}

test "a swoop sets the children laughing, and counts toward the door" {
  tab = open_act()
  expect tab.texts(css(".door text")) == ["15", "laughs", "to open"]
  lead(tab, 300.0, 295.0, 500ms)
  lead(tab, 1000.0, 295.0, 1250ms)
  expect tab.texts(css(".caption")) == ["Over his head! +3"] and tab.count(css(".giggle")) == 6
  expect tab.texts(css(".door text")) == ["12", "laughs", "to open"]
  expect tab.texts(css(".laughs")) == ["3 of 15"]
    and tab.texts(css(".landed b")) == ["Over his head"]
  expect tab.texts(css(".worth")) == ["spent", "+3", "+4", "+4", "+5", "+4", "+6"]
}

fn second_filled(tab: BrowserTab) -> Int? {
  tab.attribute(css("progress.second"), "value")?.to_int()
}

test "a spent gag is marked, he's told to hide, and a vanishing makes it fresh with a flourish" {
  set_time_limit(120s)
  tab = open_act()
  expect tab.texts(css(".cover")) == ["Not seen yet"] and tab.count(css(".spent")) == 0
  lead(tab, 300.0, 295.0, 500ms)
  lead(tab, 1000.0, 295.0, 1250ms)
  expect tab.texts(css(".spent b")) == ["Over his head"]
  expect tab.texts(css(".cover")) == ["In sight"] and second_filled(tab) == 0

  lead(tab, 450.0, 280.0, 1s)
  expect tab.texts(css(".advice")) == ["“Over his head” is spent. Hide for a second to freshen it."]
  aim_at(tab, 450.0, 590.0)
  expect becomes_true(4s, () => 20 < (second_filled(tab) else 0) < 60)
  expect tab.texts(css(".cover")) == ["Out of sight…"] and tab.count(css(".flourish")) == 0
  expect tab.texts(css(".spent b")).has("Over his head")

  expect becomes_true(1s, () => tab.count(css(".flourish")) == 1)
  expect tab.texts(css(".cover")) == ["Vanished!"] and second_filled(tab) == 60
  expect tab.texts(css(".caption")).has("Vanished!") and tab.texts(css(".worth"))[0] == "+3"
  expect position(tab, ".flourish").distance_to(position(tab, ".crocodile")) < 5.0
  wait(1s)
  expect tab.count(css(".flourish")) == 0
}

test "a snag is pointed out, and the warning goes when he eases back" {
  tab = open_act()
  lead(tab, 400.0, 145.0, 800ms)
  aim_at(tab, 1000.0, 145.0)
  expect becomes_true(2s, () => tab.is_visible("Snagged! Ease back!"))
  expect tab.texts(css(".advice")) == ["Snagged! Give it slack, or it will snap."]
  lead(tab, 580.0, 160.0, 700ms)
  expect not tab.is_visible("Snagged! Ease back!")
}

test "a broken string is drawn in two pieces, and the ledger agrees with the picture" {
  tab = open_act()
  lead(tab, 400.0, 145.0, 800ms)
  aim_at(tab, 1000.0, 145.0)
  expect becomes_true(4s, () => tab.count(css(".piece")) == 2)
  dropped = tab.count(css(".piece.dropped .sausage"))
  expect 0 < dropped < 12 and tab.count(css(".piece .sausage")) == 12
  expect tab.texts(css(".ledger")) == ["{12 - dropped} held + {dropped} dropped"]
  expect tab.texts(css(".tag")) == ["{dropped}"] and tab.count(css(".pip.dropped")) == dropped
  expect tab.count(css(".ribbon")) == 0
  expect tab.is_visible("Touch the dropped sausages to snatch them back.")
}

test "bumping the policeman costs a bonk and the string, and Restart gives them back" {
  tab = open_act()
  tab.key_down("right")
  expect becomes_true(3s, () => tab.texts(css(".bonks")) == ["1 of 3"])
  expect tab.texts(css(".ledger")) == ["12 dropped"]
  expect tab.texts(css(".advice"))
    == ["Touch a link to snatch it back. You can’t leave without one."]
  tab.click("Restart")
  wait(1s)
  expect tab.texts(css(".bonks")) == ["0 of 3"] and tab.texts(css(".ledger")) == ["12 held"]
  expect position(tab, ".crocodile") == Vector(235.0, 410.0)
}

test "on a phone, the page fits and the crocodile rides above the finger" {
  tab = open_on_phone(390, 800)
  tab.tap("Play act III: Over the Rooftops")
  expect not tab.overflows_horizontally(css("html"))
  tab.finger_down(css(".picture"), 235.0, 410.0)
  tab.finger_move(css(".picture"), 300.0, 270.0)
  wait(1.5s)
  expect position(tab, ".crocodile").distance_to(Vector(300.0, 200.0)) < 4.0
}

test "on a phone held either way, the buttons are on the screen during play" {
  set_time_limit(120s)
  (width, height) = each((844, 390), (667, 331), (390, 844), (375, 553))
  tab = open_on_phone(width, height)
  tab.tap("Play act III: Over the Rooftops")
  tab.press("p")
  wait(100ms)
  for target in ["Pause", "Restart", "Leave a link", css(".picture")] {
    box = tab.bounding_box(target)
    expect box.y >= 0.0 and box.y + box.height <= F64(height)
    expect box.x >= 0.0 and box.x + box.width <= F64(width)
  }
}

test "sound stays off after a reload" {
  tab = open_tab("/")
  expect tab.is_checked("Sound")
  tab.click("Sound")
  tab.reload()
  expect not tab.is_checked("Sound")
}

test "the page survives someone pressing things at random" { open_act().run_random_steps(40) }

test "only Otis, at the far end of the row, sees a snout near the edge of the shop" {
  tab = open_act()

  // His snout comes to x = 314. The shop ends at 340, and Otis's line of sight passes it at 343,
  // while Mei's, from the next seat, meets it at 336.
  lead(tab, 270.0, 410.0, 1s)
  expect tab.count(css(".pointing")) == 1 and tab.count(css("[data-name=Otis] .pointing")) == 1
  expect tab.texts(css(".bubble")) == ["He’s by the SHOP!"] and position(tab, ".speech").x == 1050.0
  expect tab.texts(css(".watchers")) == ["1 child"]

  // The snout is 694 to the left of his shoulder, and 410 above it.
  expect tab.attribute(css(".pointing > g"), "transform") == "translate(-42 58) rotate(-149.4)"
}

test "a trapdoor opens for him, and he takes the whole string down out of sight" {
  tab = open_act()
  expect tab.count(css(".trapdoor.open")) == 0
  lead(tab, 620.0, 580.0, 500ms)
  expect position(tab, ".trapdoor.open") == Vector(450.0, 500.0)
  wait(4s)
  expect tab.count(css(".trapdoor.open")) == 0 and tab.texts(css(".watchers")) == ["0 children"]
  for link in 1..=12 {
    expect position(tab, ".piece .sausage:nth-child({link})").distance_to(Vector(620.0, 580.0))
      < 60.0
  }
}

test "the policeman stands astride an open trapdoor, with a boot on the boards at each side" {
  set_time_limit(120s)
  tab = open_act()
  tab.set_frame_rate(20)
  lead(tab, 900.0, 470.0, 100ms)
  expect tab.count(css(".boot")) == 0
  aim_at(tab, 900.0, 560.0)
  expect becomes_true(
    15s,
    () => (position(tab, ".policeman").x - 900.0).abs() < 30.0
      and tab.count(css(".trapdoor.open")) == 1
      and position(tab, ".trapdoor.open").x == 900.0,
  )
  expect position(tab, ".leg:first-child .boot") == Vector(838.0, 500.0)
  expect position(tab, ".leg:last-child .boot") == Vector(962.0, 500.0)
}

test "the policeman's words are drawn behind a crocodile who swoops past" {
  tab = open_act()
  words_first = css(".thought ~ g .crocodile")
  lead(tab, 300.0, 295.0, 500ms)
  expect tab.count(words_first) == 0
  aim_at(tab, 1000.0, 295.0)
  expect becomes_true(
    2s,
    () => position(tab, ".crocodile").distance_to(position(tab, ".thought")) < 90.0,
  )
  for _ in 0..6 {
    expect tab.count(words_first) == 1 and tab.count(css(".thought")) == 1
    wait(50ms)
  }
}
