import test_tabs { BrowserTab }
import ../page_helpers { ledger, open_page, point_at, ringing, saved }

with test_tabs

// Presses the first bowl with a tool, and drags it 20 mm to the right.
fn use_by_pointer(tab: BrowserTab, held: Tool) {
  tab.click(held.label)
  point_at(tab, 0.0, 0.0, height: 75.0)
  tab.pointer_down()
  point_at(tab, 20.0, 0.0, height: 75.0)
  tab.pointer_up()
}

// A new tool doesn't compile until it has its keys here.
fn use_by_keys(tab: BrowserTab, held: Tool) {
  match held {
    :mallet => tab.press("1")
    :jug => tab.press_in("Water in bowl 1", "right")
    :siphon => tab.press_in("Water in bowl 1", "left")
    :move => for key in ["v", "1", "right", "right", "right", "right"] { tab.press(key) }
  }
}

test "whatever a tool does under a pointer, the keyboard can do too" {
  held = Tool.all[each(0..Tool.all.size)]
  link = "/?tray=0.15.0.0.221"
  (pointed, keyed) = (open_page(address: link), open_page(address: link, browser: "keys"))
  use_by_pointer(pointed, held)
  use_by_keys(keyed, held)
  expect saved(keyed) == saved(pointed)
  expect ledger(keyed) == ledger(pointed)
  expect ringing(keyed).size >= ringing(pointed).size
}
