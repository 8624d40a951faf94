// Working a shift in the page.
import test_tabs { BrowserTab, wait }
import ../rules/roster { GuestNumber, ShiftNumber, Turn }
import ./twin { Twin }
import ./windows { WindowSize, usual_window }

// On a phone, the shift's part of the menu takes one more press to reach.
pub fn unfold_shift(tab: BrowserTab, window: WindowSize) {
  if window != usual_window { tab.click("Work a shift") }
}

pub fn start_shift(tab: BrowserTab, typed: Str) {
  tab.type("Number", typed)
  tab.click("Start the shift")
}

// Takes the order on the card, and carries it straight across to the verdict.
pub fn carry(tab: BrowserTab, shift: ShiftNumber, number: GuestNumber, height: F64 = 32.0) -> Twin {
  var twin = Twin.taking(tab, Turn { shift, number })
  while not twin.trip.is_over() { twin.play(:forward, height: height) }
  tab.key_up("d")
  wait(1s)
  twin
}

pub fn take_and_give_up(tab: BrowserTab) {
  for button in ["Take the order", "Pause", "Give up"] { tab.click(button) }
}
