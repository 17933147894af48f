// Helpers that open the page on a GPU, and let time pass in it.
import test_tabs { BrowserTab, open_blank_tab, wait }

// The canvas is 1008 by 720, with the hint below it.
pub fn open_world() -> BrowserTab {
  tab = open_blank_tab()
  tab.add_gpu()
  tab.resize(1328, 761)
  tab.visit("/")
  wait(50ms)
  tab
}

// A page with nothing drawn, which is much quicker.
pub fn open_undrawn(has_touch_screen: Bool = false) -> BrowserTab {
  tab = open_blank_tab()
  tab.add_gpu()
  if has_touch_screen { tab.add_touch_screen() }
  tab.resize(1328, 720)
  tab.set_gpu_drawing(false)
  tab.visit("/")
  wait(50ms)
  tab
}

// A paused page with a touch screen and no fox, in a window of this size.
pub fn open_paused(width: Int, height: Int) -> BrowserTab {
  tab = open_undrawn(has_touch_screen: true)
  tab.click("Pause")
  tab.click("Let the fox do the smudging")
  tab.resize(width, height)
  pass_time(tab, 1s)
  tab
}

// Lets time pass in a tab that isn't drawn.
pub fn pass_time(tab: BrowserTab, time: Duration) {
  tab.set_frame_rate(4)
  wait(time)
}

// Lets time pass without drawing, which is much quicker, and then draws.
pub fn skip_ahead(tab: BrowserTab, time: Duration) {
  tab.set_gpu_drawing(false)
  tab.set_frame_rate(4)
  wait(time)
  tab.set_gpu_drawing(true)
  wait(300ms)
}
