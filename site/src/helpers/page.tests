// Steps that the page's tests share.
import json
import test_tabs { BoundingBox, BrowserTab, open_tab }
import ../rules/logbook { Logbook }
import ../rules/stars { Star }
import ./logbooks { as_of }

pub fn open_saved(logbook: Logbook) -> BrowserTab {
  tab = open_tab("/")
  tab.store(:local, "logbook", json.encode(logbook))
  tab.reload()
  tab
}

// Opens a game in which every letter that has come has been put away.
pub fn open_caught_up(logbook: Logbook) -> BrowserTab {
  replay = logbook.replay()
  expect replay.logbook == logbook
  open_saved(Logbook { ..logbook, letters_read: replay.game.inbox.size })
}

// Opens the game with the last letter that has come on the desk.
pub fn at_letter(logbook: Logbook, day: Size) -> BrowserTab {
  so_far = as_of(logbook, day)
  open_saved(Logbook { ..so_far, letters_read: so_far.replay().game.inbox.size - 1 })
}

pub fn open_game() -> BrowserTab { open_saved(Logbook { seed: 1 }) }

// At the first speed, 80% of light's, Barnard's Star is 2,720 days away.
pub fn launch_for_barnard() -> BrowserTab {
  tab = open_game()
  tab.type("Destination", "barnard")
  tab.click("Fly to Barnard’s Star")
  tab
}

// The notches from 0 are 50%, 60%, 70%, 80%, 90%, 95%, 99% and 99.9% of light's speed.
pub fn set_off(tab: BrowserTab, to: Star, notch: Int = 3) {
  tab.type("Destination", to.name)
  tab.type("Speed", "{notch}")
  tab.click(if to == :sun { "Fly home" } else { "Fly to {to.title}" })
}

pub fn launch_as(name: Str, star: Star, notch: Int = 3) -> BrowserTab {
  tab = open_game()
  tab.type("Your name", name)
  set_off(tab, star, notch)
  tab
}

pub fn finish_voyage(tab: BrowserTab) {
  loop {
    button = ["Skip ahead", "Put it away"].first_where(label => tab.is_visible(label)) else return
    tab.click(button)
  }
}

pub fn travel(tab: BrowserTab, to: Star, notch: Int = 3) {
  set_off(tab, to, notch)
  finish_voyage(tab)
}

// This advice leaves on day 2,720 and arrives on day 4,896, over a year after the wedding.
pub fn write_from_barnard(advice: Str = "Stay single") -> BrowserTab {
  tab = launch_for_barnard()
  finish_voyage(tab)
  tab.click("Write home")
  tab.click(advice)
  tab.click("Send")
  tab
}

pub fn number(tab: BrowserTab, target: Str, name: Str) -> F64 {
  tab.attribute(target, name)?.to_float() else panic("{name} should be a number")
}

pub fn is_inside(inner: BoundingBox, outer: BoundingBox) -> Bool {
  outer.x <= inner.x
    and outer.y <= inner.y
    and inner.x + inner.width <= outer.x + outer.width
    and inner.y + inner.height <= outer.y + outer.height
}
