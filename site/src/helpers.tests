// Steps that the page's tests share.
import json
import test_tabs { BrowserTab, open_tab }
import ./rules/logbook { Logbook }

pub fn open_saved(logbook: Logbook) -> BrowserTab {
  tab = open_tab("/")
  tab.store(:local, "logbook", json.encode(logbook))
  tab.reload()
  tab
}

pub fn open_game() -> BrowserTab { open_saved(Logbook { seed: 1 }) }

// At the first speed, 80% of light's, Barnard's Star is 2,720 days away.
pub fn launch_for_barnard() -> BrowserTab {
  tab = open_game()
  tab.type("Destination", "barnard")
  tab.click("Fly to Barnard’s Star")
  tab
}

pub fn finish_voyage(tab: BrowserTab) {
  loop {
    button = ["Skip ahead", "Put it away"].first_where(label => tab.is_visible(label)) else return
    tab.click(button)
  }
}

// This advice leaves on day 2,720 and arrives on day 4,896, over a year after the wedding.
pub fn write_from_barnard() -> BrowserTab {
  tab = launch_for_barnard()
  finish_voyage(tab)
  tab.click("Write home")
  tab.click("Stay single")
  tab.click("Send")
  tab
}

pub fn number(tab: BrowserTab, target: Str, name: Str) -> F64 {
  tab.attribute(target, name)?.to_float() else panic("{name} should be a number")
}
