import json
import test_tabs { BrowserTab, css, wait }
import ../helpers/page {
  finish_voyage, is_inside, launch_for_barnard, number, open_game, write_from_barnard,
}
import ../rules/logbook { Logbook, Order }
import ../rules/ship { Ship }
import ../rules/survey { Survey }

with test_tabs

test "each letter's ring has grown by a light-year a year" {
  tab = write_from_barnard()
  tab.click("Wait for a letter")
  finish_voyage(tab)
  wait(1s)

  // It's 2207.96, and the innermost range ring is at 5 light-years.
  light_year = number(tab, css(".range:first-of-type"), "r") / 5.0
  rings = [".twin .wave:first-of-type", ".twin .wave:last-of-type", ".pilot .wave"]
  expect rings.map(ring => (number(tab, css(ring), "r") / light_year).to_fixed(2))
    == ["4.96", "1.96", "0.51"]
}

// Every envelope is on the map, and nothing touches the ship or a label.
fn expect_clear_map(tab: BrowserTab, traveling: Int) {
  (map, ship) = (tab.bounding_box(css(".map")), tab.bounding_box(css(".ship")))
  envelopes = tab.bounding_boxes(css(".envelope"))
  expect envelopes.size == traveling and envelopes.all(it => is_inside(it, map))
  expect envelopes.filter(it => it.overlaps(ship)) == []
  texts = tab.bounding_boxes(css(".map text"))
  for i, text in texts {
    expect (envelopes + [ship] + texts[..i]).filter(it => it.overlaps(text)) == []
  }
}

fn expect_whole_labels(tab: BrowserTab) {
  map = tab.bounding_box(css(".map"))
  expect tab.bounding_boxes(css(".map text")).filter(it => not is_inside(it, map)) == []
}

test "at Barnard's Star, four envelopes keep off the ship and the word Earth" {
  set_time_limit(120s)
  tab = launch_for_barnard()
  finish_voyage(tab)
  wait(1s)
  for screen_width in [1280, 390] {
    tab.resize(screen_width, 800)
    expect_clear_map(tab, 4)

    // None hides another, though on a phone their edges meet.
    boxes = tab.bounding_boxes(css(".envelope"))
    for i in 1..4 { expect boxes[i - 1].y - boxes[i].y > 0.8 * boxes[i].height }
  }
}

test "the map is clear on the way to every star, at it and on the way back" {
  set_time_limit(240s)
  tab = open_game()
  tab.set_reduced_motion(true)
  tab.resize(each(1280, 390), 800)
  for star in Star.all[1..] {
    days = Ship().plan(star, 800).days
    orders: List<Order> = [
      Order { day: 0, deed: :set_course(star, 800) },
      Order { day: days * 2 / 3, deed: :write(none, "") },
      Order { day: days, deed: :write(none, "") },
      Order { day: days + 1, deed: :set_course(:sun, 800) },
    ]
    for day in [days / 10, days * 2 / 3, days * 19 / 10, days] {
      logbook = Logbook { seed: 1, orders: orders.filter(it => it.day <= day), day }
      game = logbook.replay().game
      traveling = game.from_twin.traveling_count() + game.from_pilot.traveling_count()
      tab.store(:local, "logbook", json.encode(logbook))
      expect_clear_map(tab, traveling)

      // A docked ship moves around its star, to point at the next.
      if day != days { continue }
      for next in [Star.altair, Star.gliese, Star.sun] {
        tab.click(css("[data-star={next.name}] text"))
        expect_clear_map(tab, traveling)
        expect_whole_labels(tab)
      }
    }
  }
}

fn has_life(seed: Int, star: Star) -> Bool {
  var findings = Survey(seed)
  findings.visit(star, 0)
  findings.life_found_at() == star
}

test "wherever life is found, a phone shows the whole of that star's label" {
  set_time_limit(120s)
  tab = open_game()
  tab.resize(390, 800)
  for star in [Star.fomalhaut, :chara, :ross, :tau_ceti, :altair, :eridani, :gliese] {
    var seed = 0
    while not has_life(seed, star) { seed += 1 }
    orders: List<Order> = [Order { day: 0, deed: :set_course(star, 999) }]
    tab.store(:local, "logbook", json.encode(Logbook {
      seed,
      orders,
      day: Ship().plan(star, 999).days,
    }))

    expect tab.texts(css(".living text")) == ["{star.title} · life!"]
    for next in [Star.altair, Star.gliese, Star.sun] {
      tab.click(css("[data-star={next.name}] text"))
      expect_whole_labels(tab)
    }
  }
}
