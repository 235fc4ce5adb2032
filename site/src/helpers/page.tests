// Steps that the page's tests share.
import json
import test_tabs { BoundingBox, BrowserTab, css, open_tab }
import ../rules/logbook { Logbook }
import ../rules/stars { Star }
import ./logbooks { as_of }

pub fn open_saved(logbook: Logbook) -> BrowserTab {
  tab = open_tab("/")
  tab.store(:local, "logbook", json.encode(logbook))
  tab.reload()
  tab
}

pub fn stored_logbook(tab: BrowserTab) -> Logbook {
  json.decode<Logbook>(tab.stored(:local, "logbook") else "")
}

// Opens a game in which every letter that has come has been put away.
pub fn open_caught_up(logbook: Logbook) -> BrowserTab {
  replay = logbook.replay()
  expect replay.logbook == logbook
  open_saved(Logbook { ..logbook, letters_read: replay.game.inbox.size })
}

// Opens the game with the last letter that has come on the desk.
pub fn at_letter(logbook: Logbook, day: Size) -> BrowserTab {
  so_far = as_of(logbook, day)
  open_saved(Logbook { ..so_far, letters_read: so_far.replay().game.inbox.size - 1 })
}

pub fn open_game() -> BrowserTab { open_saved(Logbook { seed: 1 }) }

// At the first speed, 80% of light's, Barnard's Star is 2,720 days away.
pub fn launch_for_barnard() -> BrowserTab {
  tab = open_game()
  tab.type("Destination", "barnard")
  tab.click("Fly to Barnard’s Star")
  tab
}

// The notches from 0 are 50%, 60%, 70%, 80%, 90%, 95%, 99% and 99.9% of light's speed.
pub fn set_off(tab: BrowserTab, to: Star, notch: Int = 3) {
  tab.type("Destination", to.name)
  tab.type("Speed", "{notch}")
  tab.click(if to == :sun { "Fly home" } else { "Fly to {to.title}" })
}

pub fn launch_as(name: Str, star: Star, notch: Int = 3) -> BrowserTab {
  tab = open_game()
  tab.type("Your name", name)
  set_off(tab, star, notch)
  tab
}

// What a letter said while it was on the desk.
pub data Seen { year: Text, greeting: Text, words: Text }

// Flies on until the ship stops with a clear desk, and returns the letters that were put away.
pub fn finish_voyage(tab: BrowserTab) -> ignorable List<Seen> {
  var letters = List<Seen>()
  loop {
    if tab.is_visible("Skip ahead") { tab.click("Skip ahead") }
    if not tab.is_visible("Put it away") { return letters }
    lines = tab.texts(css(".desk .paper :is(.postmark, .greeting, .paragraph)"))
    year = lines[0].strip_prefix("Sent in ") else panic("a letter begins with its postmark")
    letters.push(Seen { year: year[..4], greeting: lines[1], words: lines[2..].join(" ") })
    tab.click("Put it away")
  }
}

pub fn travel(tab: BrowserTab, to: Star, notch: Int = 3) {
  set_off(tab, to, notch)
  finish_voyage(tab)
}

// This advice leaves on day 2,720 and arrives on day 4,896, over a year after the wedding.
pub fn write_from_barnard(advice: Str = "Stay single") -> BrowserTab {
  tab = launch_for_barnard()
  finish_voyage(tab)
  tab.click("Write home")
  tab.click(advice)
  tab.click("Send")
  tab
}

pub fn number(tab: BrowserTab, target: Str, name: Str) -> F64 {
  tab.attribute(target, name)?.to_float() else panic("{name} should be a number")
}

pub fn is_inside(inner: BoundingBox, outer: BoundingBox) -> Bool {
  outer.x <= inner.x
    and outer.y <= inner.y
    and inner.x + inner.width <= outer.x + outer.width
    and inner.y + inner.height <= outer.y + outer.height
}
