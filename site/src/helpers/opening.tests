// Opening the page: at its menu, at the start of an act, or at the start of a guest's crossing.
import json
import test_tabs { BrowserTab, open_blank_tab }
import ../rules/act { Act }
import ../rules/logbook { Logbook }
import ../rules/roster { Turn }
import ./logbooks { after_scores }
import ./shifts { unfold_shift }
import ./windows { WindowSize, usual_window }

pub data Device { window: WindowSize = usual_window, has_touch: Bool = false }

pub fn touch_screen(window: WindowSize) -> Device { Device { window, has_touch: true } }

pub const desktop = Device {}
pub const tablet = touch_screen(usual_window)
pub const phone = touch_screen((390, 800))

// The browser has saved `book`, or else the text `saved`, which needn't make sense. With neither,
// it has whatever another tab of the same `browser` has saved.
pub fn open_menu(
  book: Logbook? = none,
  saved: Text? = none,
  device: Device = desktop,
  browser: Str = "tab",
) -> BrowserTab {
  tab = open_blank_tab(browser: browser)
  if device.has_touch { tab.add_touch_screen() }
  if device.window != usual_window { tab.resize(device.window.0, device.window.1) }
  if (book.map(it => json.encode(it)) else saved) is some(text) {
    tab.store(:local, "logbook", text)
  }

  tab.visit("/")

  // Every frame has to run, so a test is quicker with fewer.
  tab.set_frame_rate(10)
  tab
}

pub fn open_act(act: Act, device: Device = desktop, browser: Str = "tab") -> BrowserTab {
  tab = open_menu(device: device, browser: browser)
  press_buttons(tab, device, ["Act {act.number()}: {act.title}", "Take the order"])
  tab
}

// Each guest before this one has tipped 70.
pub fn open_turn(turn: Turn, device: Device = desktop) -> BrowserTab {
  tab = open_menu(book: after_scores(turn.shift, List.filled(turn.number - 1, 70)), device: device)
  unfold_shift(tab, device.window)
  press_buttons(tab, device, ["Go on with shift {turn.shift}", "Take the order"])
  tab
}

// This guest's order has three items, each with its wish.
pub const largest_ticket = Turn { shift: 42, number: 9 }

fn press_buttons(tab: BrowserTab, device: Device, buttons: [Text]) {
  for button in buttons {
    if device.has_touch { tab.tap(button) } else { tab.click(button) }
  }
}
