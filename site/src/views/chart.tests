import random
import test_tabs { BrowserTab, css, wait }
import ../helpers/eridani {
  correspond_to_eridani, light_days_from_home, pilots_days, should_cross, twins_days,
}
import ../helpers/logbooks { trip_with_replies }
import ../helpers/page { finish_voyage, number, open_caught_up, open_game, write_from_barnard }
import ../rules/calendar { year_of }
import ../rules/game { Game }
import ../rules/stars { Star }
import ../words/units { time_span }

with test_tabs

// A place in the drawing's own units.
type Spot = (F64, F64)

// The chart in flight, and the reunion's on a wide screen.
const in_flight = ".chart"
const wide = ".wide-only .chart"

// Where the first two labels on each axis are. They're `step` years, or light-years, apart.
data Labels { first: Spot, second: Spot, step: F64 }

fn read_labels(tab: BrowserTab, chart: Str, step: Int) -> Labels {
  [first, second] = [0, step].map(n => {
    x = number(tab, css("{chart} text", text: "{2200 + n}"), "x")

    // A distance is written a little below its rule.
    (x, number(tab, css("{chart} text", text: "{n}"), "y") - 5.0)
  }) else panic("two labels")

  Labels { first, second, step: F64(step) }
}

// Reads a spot as a person would, in years since the launch and light-years from Earth.
fn Labels.measure(self, spot: Spot) -> (F64, F64) {
  (
    @step * (spot.0 - @first.0) / (@second.0 - @first.0),
    @step * (spot.1 - @first.1) / (@second.1 - @first.1),
  )
}

fn Labels.describe(self, spots: [Spot]) -> Text {
  spots
    .map(spot => @measure(spot))
    .map(((years, out)) => "{(2200.0 + years).to_fixed(1)} at {out.abs().to_fixed(1)}")
    .join(" to ")
}

// The middle of each dot.
fn middles(tab: BrowserTab, chart: Str) -> List<Spot> {
  List.filled_by(tab.count(css("{chart} .crossing")), i => {
    dot = css("{chart} .crossing:nth-child({i + 1} of .crossing)")
    (number(tab, dot, "cx"), number(tab, dot, "cy"))
  })
}

// Where a letter's line starts and ends.
fn ends_of(tab: BrowserTab, beam: Str) -> [Spot; 2] {
  path = tab.attribute(css("{beam} .light"), "d") else panic("a beam has a path")
  [x0, y0, x1, y1] =
    path.split(' ').list().filter_map(word => word.to_float()) else panic("a line has two ends")
  [(x0, y0), (x1, y1)]
}

test "the chart starts empty" {
  tab = open_game()
  tab.click("Chart")
  expect tab.is_visible("0 crossings") and tab.count(css(".beam")) == 0
}

test "the chart shows how far each letter has got, and where two have passed" {
  tab = write_from_barnard()
  tab.click("Chart")
  expect (tab.count(css(".beam")), tab.count(css(".traveling")), tab.count(css(".crossing")))
    == (8, 5, 0)

  // The pilot wrote in 2207.45, from 5.96 light-years, where the letter of 2202 comes in 2207.96.
  tab.click("Wait for a letter")
  finish_voyage(tab)
  labels = read_labels(tab, in_flight, 2)
  expect labels.describe(ends_of(tab, ".beam.pilot")) == "2207.5 at 6.0 to 2208.0 at 5.5"
  expect labels.describe(ends_of(tab, ".beam:nth-of-type(4)")) == "2202.0 at 0.0 to 2208.0 at 6.0"
  expect labels.describe(ends_of(tab, ".beam:nth-of-type(5)")) == "2203.0 at 0.0 to 2208.0 at 5.0"
  expect labels.describe(middles(tab, in_flight)) == "2207.7 at 5.7"

  tab.click(css(".crossing"))
  expect tab.texts(css(".postmark"))
    == ["Sent in 2202 · 6.0 years on the way", "Sent in 2207 · still traveling"]
}

test "the ship's line runs from Earth to the star" {
  tab = write_from_barnard()
  tab.click("Chart")
  labels = read_labels(tab, in_flight, 2)
  points = (tab.attribute(css(".voyage"), "points") else "").split(' ').list().map(pair => {
    parts = pair.split(',').list().filter_map(part => part.to_float())
    labels.describe([(parts[0], parts[1])])
  })

  expect [0, 8, 16].map(i => points[i]) == ["2200.0 at 0.0", "2203.7 at 3.0", "2207.5 at 6.0"]
}

test "after a long correspondence, each crossing has one dot, where its letters met" {
  set_time_limit(120s)
  tab = correspond_to_eridani()
  labels = read_labels(tab, wide, 10)

  // These are in days and light-days.
  dots = middles(tab, wide).map(it => labels.measure(it)).map(it => (365.0 * it.0, 365.0 * it.1))
  var expected = 0
  for from_pilot in pilots_days {
    for from_twin in twins_days.filter(day => should_cross(day, from_pilot)) {
      // The distances here are to the whole light-day, so a dot can be that far from its estimate.
      met = F64(from_twin + from_pilot + light_days_from_home(from_pilot)) / 2.0
      out = met - F64(from_twin)
      expect dots.count(dot => (dot.0 - met).abs() < 1.0 and (dot.1 - out).abs() < 1.0) == 1
      expected += 1
    }
  }

  expect dots.size == expected and tab.count(css(".narrow-only .crossing")) == expected
  expect tab.texts(css(".wide-only .dot")) == ["102 crossings"]
  expect (tab.count(css(".wide-only .beam.twin")), tab.count(css(".wide-only .beam.pilot")))
    == (28, 9)

  tab.click(css(".wide-only .crossing:last-child"))
  expect tab.texts(css("dialog .postmark"))
    == ["Sent in 2248 · 202 days on the way", "Sent in 2246 · arrived in 2248"]
  expect tab.has_text(css("dialog .pilot"), "Let someone look after you.")
}

// A letter from home is known by its postmark, and a reply by its number.
data Opened { postmark: Text? = none, reply: Text? = none }

fn close_letters(tab: BrowserTab) -> Opened {
  if tab.count(css("dialog")) == 0 { return Opened {} }
  postmark = tab.texts(css("dialog .twin .postmark")).first()
  reply = tab.texts(css("dialog .pilot .paragraph")).last()
  tab.click("Close")
  Opened { postmark, reply }
}

// Opens whatever is at this spot of the drawing, and says what that was.
fn open_at(tab: BrowserTab, chart: Str, spot: Spot, by_touch: Bool = false) -> Opened {
  if by_touch {
    tab.finger_down(css(chart), spot.0, spot.1)
    tab.finger_up()
  } else {
    tab.point_at(css(chart), spot.0, spot.1)
    tab.pointer_down()
    tab.pointer_up()
  }

  // Two quick clicks would zoom in.
  wait(1s)
  close_letters(tab)
}

// The window is tall enough to show the chart without scrolling.
fn open_reunion(star: Star, width: Int = 1280) -> BrowserTab {
  tab = open_caught_up(trip_with_replies(star))
  tab.resize(width, 4000)
  tab.set_frame_rate(4)
  tab
}

// Zooms all the way in, on the flood of letters that come on the way home.
fn zoom_in(tab: BrowserTab) {
  tab.point_at(css(wide), 1290.0, 400.0)
  tab.double_click(css(wide))
  for _ in 0..2 {
    wait(1s)
    tab.click("Zoom in")
  }

  wait(1s)
  expect tab.bounding_box(css(wide)).width > 9000.0
}

fn shows_zoomed_in(spot: Spot) -> Bool { 905.0 < spot.0 < 1035.0 and 322.0 < spot.1 < 362.0 }

fn replies_to(year: Int, opened: [Opened]) -> List<Text> {
  opened.filter(it => it.postmark?.starts_with("Sent in {year}") == true).filter_map(it => it.reply)
}

test "the middles of the 32 dots of a trip to Barnard's Star open 32 pairs, at any zoom" {
  set_time_limit(120s)
  tab = open_reunion(:barnard)
  dots = middles(tab, wide).sorted_by(((_, y)) => -y)
  opened = dots.map(dot => open_at(tab, wide, dot))
  expect replies_to(2210, opened) == ["Reply 4", "Reply 5", "Reply 6", "Reply 7", "Reply 8"]
  expect dots.size == 32 and Set.of(opened).size == 32

  zoom_in(tab)
  expect replies_to(2210, dots.filter(shows_zoomed_in).map(dot => open_at(tab, wide, dot)))
    == replies_to(2210, opened)
}

fn letters_of(game: Game, from_twin: Int?, from_pilot: Int?) -> Opened {
  postmark = from_twin.map(id => {
    letter = game.from_twin.letters[id]
    days = (letter.arrived?.day else panic("all the mail is in")) - letter.sent.day
    "Sent in {year_of(letter.sent.day)} · {time_span(days)} on the way"
  })

  Opened { postmark, reply: from_pilot.map(id => game.copies[id].own_words) }
}

// A plain model of the chart, in which a line is a row of closely spaced points.
data Drawn { points: List<Spot>, opens: Opened }

fn drawn_lines(tab: BrowserTab, chart: Str, game: Game) -> List<Drawn> {
  from_home = game.from_twin.letters.size
  List.filled_by(tab.count(css("{chart} .beam")), i => {
    [(x0, y0), (x1, y1)] = ends_of(tab, "{chart} :nth-child({i + 1} of .beam)")
    points = List.filled_by(2001, step => {
      share = F64(step) / 2000.0
      (x0 + share * (x1 - x0), y0 + share * (y1 - y0))
    })

    opens = if i < from_home {
      letters_of(game, i, none)
    } else {
      letters_of(game, none, i - from_home)
    }

    Drawn { points, opens }
  })
}

// What's nearest, along with any that are as good as tied. It's empty if nothing is in reach.
fn nearest_in_reach(things: [Drawn], spot: Spot, reach: F64) -> List<Opened> {
  gaps = things.map(thing => {
    squares =
      thing.points.map(((x, y)) => (x - spot.0) * (x - spot.0) + (y - spot.1) * (y - spot.1))
    (thing.opens, (squares.min() else panic("it has a point")).sqrt())
  })

  least = gaps.map(it => it.1).min() else return []
  if least > reach { return [] }
  gaps.filter(it => it.1 < least + 0.05).map(it => it.0)
}

type Screen = desktop | zoomed_in | phone

test "a click or a tap opens the nearest dot, or else the nearest line, or nothing" {
  set_time_limit(120s)
  screen = each(Screen.desktop, Screen.zoomed_in, Screen.phone)
  (chart, width) = if screen == :phone { (".narrow-only .chart", 390) } else { (wide, 1280) }
  tab = open_reunion(:tau_ceti, width)
  if screen == :zoomed_in { zoom_in(tab) }

  game = trip_with_replies(:tau_ceti).replay().game
  (pairs, centers) = (game.crossings(), middles(tab, chart))
  dots = List.filled_by(pairs.size, i => Drawn {
    points: [centers[i]],
    opens: letters_of(game, pairs[i].from_twin, pairs[i].from_pilot),
  })

  lines = drawn_lines(tab, chart, game)
  dots_reach = number(tab, css("{chart} :nth-child(1 of .crossing)"), "r") + 4.0

  // The spots are on the middle of a dot, beside one, and further off among the lines.
  var rng = random.new(Int(screen)), tried = 0
  while tried < 30 {
    (x, y) = centers[rng.below(centers.size)]
    scatter = [0.0, 10.0, 50.0][tried % 3]
    spot = (x + scatter * (rng.float() - 0.5), y + scatter * (rng.float() - 0.5))
    if screen == :zoomed_in and not shows_zoomed_in(spot) { continue }
    var allowed = nearest_in_reach(dots, spot, dots_reach)
    if allowed.is_empty() { allowed = nearest_in_reach(lines, spot, 5.0) }
    if allowed.is_empty() { allowed = [Opened {}] }
    expect allowed.has(open_at(tab, chart, spot, by_touch: screen == :phone))
    tried += 1
  }
}

// The dot that's lit, and how many lines are.
fn lit(tab: BrowserTab) -> (Spot?, Int) {
  lines = tab.count(css("{wide} .beam.lit"))
  dot = css("{wide} circle.lit")
  if tab.count(dot) == 0 { return (none, lines) }
  ((number(tab, dot, "cx"), number(tab, dot, "cy")), lines)
}

test "what a click would open lights up under the pointer, and nothing else does" {
  set_time_limit(120s)
  tab = open_reunion(:barnard)
  dots = middles(tab, wide)
  for dot in dots {
    tab.point_at(css(wide), dot.0, dot.1)
    expect lit(tab) == (some(dot), 0)
  }

  // The letter of 2208 leaves Earth here.
  tab.point_at(css(wide), number(tab, css("{wide} text", text: "2208"), "x"), 476.0)
  expect lit(tab) == (none, 1)
  tab.point_at(css(wide), 200.0, 100.0)
  expect lit(tab) == (none, 0)
  tab.point_at(css(wide), dots[0].0, dots[0].1)
  tab.hover(css("h1"))
  expect lit(tab) == (none, 0)
}

test "the light keeps to the pointer when the chart is zoomed under it" {
  set_time_limit(120s)
  tab = open_reunion(:barnard)
  box = tab.bounding_box(css(wide))
  middle = (650.0, 650.0 * box.height / box.width)
  dot = middles(tab, wide).first_where(((x, y)) => 500.0 < x < 800.0 and 200.0 < y < 350.0)
    else panic("there's a dot near the middle")

  // Zooming in takes the dot twice as far from the middle.
  tab.point_at(css(wide), 2.0 * dot.0 - middle.0, 2.0 * dot.1 - middle.1)
  expect lit(tab).0 != dot
  tab.press_in(css(".wide-only .zoomable-frame"), "+")
  wait(1s)
  expect lit(tab) == (some(dot), 0)
}

test "dragging the chart by a dot opens nothing" {
  set_time_limit(120s)
  tab = open_reunion(:barnard)
  zoom_in(tab)
  (x, y) = middles(tab, wide).first_where(shows_zoomed_in) else panic("a dot is in view")
  before = tab.bounding_box(css(wide))
  tab.point_at(css(wide), x, y)
  tab.pointer_down()
  tab.point_at(css(wide), x - 10.0, y)
  tab.pointer_up()
  wait(1s)
  expect close_letters(tab) == Opened {} and tab.bounding_box(css(wide)).x < before.x
}
