import test_tabs { BrowserTab, css, wait }
import ../helpers {
  correspond_to_eridani, finish_voyage, light_days_from_home, number, open_game, pilots_days,
  open_caught_up, should_cross, trip_with_replies, twins_days, write_from_barnard,
}

with test_tabs

// Reads a point as a person would, against the labels on the axes, in years and light-years.
fn read_point(tab: BrowserTab, x: F64, y: F64) -> Text {
  [x0, x2] = ["2200", "2202"].map(text => number(tab, css(".chart text", text: text), "x"))
    else panic("two labels")
  [y0, y2] = ["0", "2"].map(text => number(tab, css(".chart text", text: text), "y") - 5.0)
    else panic("two labels")
  "{(2200.0 + 2.0 * (x - x0) / (x2 - x0)).to_fixed(1)} at {(2.0 * (y - y0) / (y2 - y0)).abs().to_fixed(1)}"
}

fn read_beam(tab: BrowserTab, selector: Str) -> Text {
  path = tab.attribute(css("{selector} .light"), "d") else panic("a beam has a path")
  ends = path.split(' ').list().filter_map(word => word.to_float())
  "{read_point(tab, ends[0], ends[1])} to {read_point(tab, ends[2], ends[3])}"
}

test "the chart starts empty" {
  tab = open_game()
  tab.click("Chart")
  expect tab.is_visible("0 crossings") and tab.count(css(".beam")) == 0
}

test "the chart shows how far each letter has got, and where two have passed" {
  tab = write_from_barnard()
  tab.click("Chart")
  expect (tab.count(css(".beam")), tab.count(css(".traveling")), tab.count(css(".crossing")))
    == (8, 5, 0)

  // The pilot wrote in 2207.45, from 5.96 light-years, where the letter of 2202 comes in 2207.96.
  tab.click("Wait for a letter")
  finish_voyage(tab)
  expect read_beam(tab, ".beam.pilot") == "2207.5 at 6.0 to 2208.0 at 5.5"
  expect read_beam(tab, ".beam:nth-of-type(4)") == "2202.0 at 0.0 to 2208.0 at 6.0"
  expect read_beam(tab, ".beam:nth-of-type(5)") == "2203.0 at 0.0 to 2208.0 at 5.0"
  dot = css(".crossing")
  expect read_point(tab, number(tab, dot, "cx"), number(tab, dot, "cy")) == "2207.7 at 5.7"

  tab.click(dot)
  expect tab.texts(css(".postmark"))
    == ["Sent in 2202 · 6.0 years on the way", "Sent in 2207 · still traveling"]
}

test "the ship's line runs from Earth to the star" {
  tab = write_from_barnard()
  tab.click("Chart")
  points = (tab.attribute(css(".voyage"), "points") else "").split(' ').list().map(pair => {
    parts = pair.split(',').list().filter_map(part => part.to_float())
    read_point(tab, parts[0], parts[1])
  })

  expect [0, 8, 16].map(i => points[i]) == ["2200.0 at 0.0", "2203.7 at 3.0", "2207.5 at 6.0"]
}

// The day and the light-days from Earth of each dot on the reunion's chart.
fn read_dots(tab: BrowserTab) -> List<(F64, F64)> {
  [x0, x10] = ["2200", "2210"].map(text => number(tab, css(".wide-only text", text: text), "x"))
    else panic("two labels")
  [y0, y10] = ["0", "10"].map(text => number(tab, css(".wide-only text", text: text), "y") - 5.0)
    else panic("two labels")
  List.filled_by(tab.count(css(".wide-only .crossing")), i => {
    dot = css(".wide-only .crossing:nth-last-child({i + 1})")
    (
      3650.0 * (number(tab, dot, "cx") - x0) / (x10 - x0),
      3650.0 * (number(tab, dot, "cy") - y0) / (y10 - y0),
    )
  })
}

test "after a long correspondence, each crossing has one dot, where its letters met" {
  set_time_limit(120s)
  tab = correspond_to_eridani()
  dots = read_dots(tab)
  var expected = 0
  for from_pilot in pilots_days {
    for from_twin in twins_days.filter(day => should_cross(day, from_pilot)) {
      // The distances here are to the whole light-day, so a dot can be that far from its estimate.
      met = F64(from_twin + from_pilot + light_days_from_home(from_pilot)) / 2.0
      out = met - F64(from_twin)
      expect dots.count(dot => (dot.0 - met).abs() < 1.0 and (dot.1 - out).abs() < 1.0) == 1
      expected += 1
    }
  }

  expect dots.size == expected and tab.count(css(".narrow-only .crossing")) == expected
  expect tab.texts(css(".wide-only .dot")) == ["102 crossings"]
  expect (tab.count(css(".wide-only .beam.twin")), tab.count(css(".wide-only .beam.pilot")))
    == (28, 9)

  tab.click(css(".wide-only .crossing:last-child"))
  expect tab.texts(css("dialog .postmark"))
    == ["Sent in 2248 · 202 days on the way", "Sent in 2246 · arrived in 2248"]
  expect tab.has_text(css("dialog .pilot"), "Let someone look after you.")
}

// The middle of each dot, in the drawing's own units.
fn middles(tab: BrowserTab, chart: Str) -> List<(F64, F64)> {
  List.filled_by(tab.count(css("{chart} .crossing")), i => {
    dot = css("{chart} .crossing:nth-child({i + 1} of .crossing)")
    (number(tab, dot, "cx"), number(tab, dot, "cy"))
  })
}

// Closes the letters that are open, and returns the postmark from home and the number of the reply.
fn close_letters(tab: BrowserTab) -> (Text?, Text?) {
  if tab.count(css("dialog")) == 0 { return (none, none) }
  postmark = tab.texts(css("dialog .twin .postmark")).first()
  reply = tab.texts(css("dialog .pilot .paragraph")).last()
  tab.click("Close")
  (postmark, reply)
}

fn click_at(tab: BrowserTab, chart: Str, spot: (F64, F64)) -> (Text?, Text?) {
  tab.point_at(css(chart), spot.0, spot.1)
  tab.pointer_down()
  tab.pointer_up()

  // Two quick clicks would zoom in.
  wait(1s)
  close_letters(tab)
}

test "the middles of the 32 dots of a trip to Barnard's Star open 32 pairs" {
  set_time_limit(120s)
  tab = open_caught_up(trip_with_replies(:barnard))
  tab.resize(1280, 2000)
  dots = middles(tab, ".wide-only .chart").sorted_by(((_, y)) => -y)
  opened = dots.map(dot => click_at(tab, ".wide-only .chart", dot))
  expect opened.filter(it => it.0?.starts_with("Sent in 2210") == true).filter_map(it => it.1)
    == ["Reply 4", "Reply 5", "Reply 6", "Reply 7", "Reply 8"]
  expect dots.size == 32 and Set.of(opened).size == 32
}
