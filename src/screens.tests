// How the tests open a race's page, and read what's on it.
import test_tabs { BrowserTab, css, role }
import server/scenarios { becomes_true }
import ./cast { Entrant }

pub fn watching(entrant: Entrant) -> BrowserTab {
  entrant.client.open_tab("/races/{entrant.race_id}")
}

pub fn shows(tab: BrowserTab, label: Str) -> Bool { becomes_true(2s, () => tab.is_visible(label)) }

pub fn draws(tab: BrowserTab, label: Str) -> Bool { shows(tab, role(:img, label)) }

// In the order of the list of skaters.
pub fn listed_coins(tab: BrowserTab) -> List<Text> { tab.texts(css(".scoreboard .who + .purse")) }

// The play-by-play, latest first.
pub fn story(tab: BrowserTab) -> List<Text> { tab.texts(css(".story li span")) }

// Oldest first, and without the button that dismisses each.
pub fn notices(tab: BrowserTab) -> List<Text> {
  tab.texts(css(".toast")).reversed().map(text => text.replace(" ×", ""))
}

// Whether there are `count` of these, and a window of 1280 by 800 shows each of them whole.
pub fn is_in_window(tab: BrowserTab, target: Str, count: Int) -> Bool {
  boxes = tab.bounding_boxes(target)
  bar = tab.bounding_box(css(".shell > header"))
  boxes.size == count and boxes.all(box => {
    box.x >= 0.0
      and box.x + box.width <= 1280.0
      and box.y >= bar.height
      and box.y + box.height <= 800.0
  })
}
