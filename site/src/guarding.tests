// What the page shows of the policeman on guard.
import test_tabs { becomes_true, css, wait }
import ./helpers { aim_at, lead, open_act, position }

with test_tabs

test "he says that he's off to the other trapdoor, and waits there in his pose for three seconds" {
  set_time_limit(120s)
  tab = open_act()
  tab.set_frame_rate(20)
  lead(tab, 450.0, 450.0, 1800ms)
  aim_at(tab, 450.0, 585.0)
  expect becomes_true(10s, () => tab.texts(css(".thought")) == ["The other one!"])
  expect tab.count(css(".guarding")) == 0 and tab.count(css(".lid")) == 2

  expect becomes_true(4s, () => tab.count(css(".policeman.guarding")) == 1)
  wait(2700ms)
  expect tab.texts(css(".thought")) == ["I’ll be waiting…"] and tab.count(css(".guarding")) == 1
  expect position(tab, ".policeman").x.is_near(782.5, 1.5)
  expect tab.count(css(".policeman .leftward")) == 0
  wait(400ms)
  expect tab.count(css(".guarding")) == 0 and tab.count(css(".lid")) == 0
  expect not tab.has_text(css(".thought"), "waiting")
}
