import test_tabs { becomes_true, css, open_blank_tab, open_tab, wait }
import ../helpers { lead, position }
import ../rules/vector { Vector }

with test_tabs

test "each ticket opens its own act, with nothing left over from the understudy" {
  set_time_limit(120s)
  (ticket, sausages, laughs, hooks) = each(
    ("Play act I: The High Street", 12, 15, 1),
    ("Play act II: Beside the Seaside", 16, 25, 2),
    ("Play act III: Over the Rooftops", 22, 35, 3),
  )
  tab = open_tab("/")
  wait(5s)
  tab.click(ticket)
  expect tab.is_visible("Pick up the crocodile") and tab.count(css(".bubble")) == 0
  expect tab.count(css(".piece .sausage")) == sausages and tab.count(css(".hook")) == hooks
  expect tab.texts(css(".ledger")) == ["{sausages} held"]
    and tab.texts(css(".laughs")) == ["0 of {laughs}"]
}

test "each ticket shows its act's best, and the first act with none is suggested" {
  tab = open_tab("/")
  tab.store(:local, "scrapbook", `{"best":{"seaside":{"stolen":16,"laughs":49}}}`)
  expect tab.texts(css(".best")) == ["★★☆ 16 stolen, 49 laughs"]
  expect tab.texts(css(".ticket:has(.best) strong")) == ["Beside the Seaside"]
  expect tab.texts(css(".suggested strong")) == ["The High Street"]

  tab.store(
    :local,
    "scrapbook",
    `{"best":{"seaside":{"stolen":16,"laughs":49},"high_street":{"stolen":1,"laughs":15},`
      + `"rooftops":{"stolen":21,"laughs":70}}}`,
  )
  expect tab.texts(css(".best"))
    == ["★☆☆ 1 stolen, 15 laughs", "★★☆ 16 stolen, 49 laughs", "★★☆ 21 stolen, 70 laughs"]
  expect tab.count(css(".suggested")) == 0
}

test "a scrapbook that can't be read is ignored" {
  tab = open_tab("/")
  tab.store(:local, "scrapbook", `{"best":{"seaside":{"stolen":16,"laughs":50}}}`)
  expect tab.texts(css(".best")) == ["★★★ 16 stolen, 50 laughs"]
  tab.store(:local, "scrapbook", "sausages")
  tab.reload()
  expect tab.count(css(".best")) == 0 and tab.count(css(".ticket")) == 3
}

test "the understudy performs beside the playbill, and ignores the player" {
  tab = open_tab("/")
  lead(tab, 150.0, 580.0, 2300ms)
  expect position(tab, ".crocodile").x > 800.0 and tab.count(css(".ticket")) == 3
}

test "the playbill's demo shows a vanishing" {
  set_time_limit(120s)
  tab = open_tab("/")
  tab.set_frame_rate(20)
  expect becomes_true(8s, () => tab.count(css(".flourish")) == 1)
}

test "the demo plays each act in turn and starts again, and saves no best" {
  set_time_limit(120s)
  tab = open_tab("/")
  tab.set_frame_rate(10)

  // Each act has as many hooks as its number.
  var acts = List<Int>()
  for _ in 0..70 {
    wait(1s)
    act = tab.count(css(".hook"))
    if acts.last() != act { acts.push(act) }
  }

  // The three acts take 54 seconds, which leaves time for the first again.
  expect acts == [1, 2, 3, 1, 2]
  expect tab.stored(:local, "scrapbook") is none and tab.count(css(".best")) == 0
  expect tab.texts(css(".suggested strong")) == ["The High Street"]
}

test "the playbill keeps still for someone who prefers less motion" {
  tab = open_blank_tab()
  tab.set_reduced_motion(true)
  tab.visit("/")
  wait(1s)
  expect position(tab, ".crocodile") == Vector(235.0, 410.0)
}

test "the playbill explains vanishing and bait" {
  expect open_tab("/").texts(css(".lessons b"))[3..5] == ["Vanish", "Bait"]
}

test "the playbill warns that the policeman guards" {
  expect open_tab("/")
    .texts(css(".lessons li"))
    .has("Watch him: slip down one trapdoor, and he’ll guard the other.")
}

test "the whole playbill fits a laptop's screen" {
  (width, height) = each((1280, 720), (1920, 1080))
  tab = open_tab("/")
  tab.resize(width, height)
  switch = tab.bounding_box(css(".sound"))
  expect switch.y + switch.height <= F64(height) - 10.0
}
