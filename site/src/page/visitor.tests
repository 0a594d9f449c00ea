// What the page's tests do with it, and read from it.
import test_tabs { BrowserTab, becomes_true, css, open_blank_tab, wait }

pub const settled = "Ten thousand houses, each on its doorstep."

// At first a pixel of the usual window is a meter, and low water is 305 pixels down.
pub fn open_town(
  width: Int = 800,
  height: Int = 400,
  has_touch_screen: Bool = false,
) -> BrowserTab {
  tab = open_blank_tab()
  tab.add_gpu()
  if has_touch_screen { tab.add_touch_screen() }
  tab.resize(width, height)
  tab.set_frame_rate(4)
  tab.set_gpu_drawing(false)
  tab.visit("/")
  wait(250ms)
  tab
}

pub fn are_seasons_running(tab: BrowserTab) -> Bool {
  wait(500ms)
  tab.attribute("Let the seasons run", "aria-pressed") == "true"
}

pub fn gauge(tab: BrowserTab) -> Int {
  words = tab.texts(css(".figures span"))[1].words().list()
  words[1].to_int() else panic("the gauge has a number")
}

pub fn run_six_low_floods(tab: BrowserTab) {
  for meters in 3..=8 {
    tab.type("River", "{meters}")
    expect becomes_true(30s, () => tab.is_visible("River {meters} m"))
    wait(2s)
    tab.type("River", "0")
    expect becomes_true(60s, () => tab.is_visible(settled))
  }
}

// ## The followed house

pub fn find(tab: BrowserTab, text: Str) {
  tab.type("House number", text)
  tab.press("enter")
  wait(500ms)
}

pub fn heading(tab: BrowserTab) -> List<Text> { tab.texts(css(".diary summary")) }

pub const loach_heading: List<Text> = ["Diary of Loach House, no. 5,256"]

pub const keep = "Keep its doorstep"
pub const promise = "The house will come back to its doorstep."
pub const too_late = "Too late for this flood. The wish holds from the next."

// Whether the switch is on, and the sentence beside it.
pub fn keeping(tab: BrowserTab) -> (Bool, Text) {
  wait(250ms)
  (tab.is_checked(keep), tab.texts(css("#promise")).join(""))
}
