// What the page tests share.
import test_tabs { BrowserTab, TabStorageArea, css, open_tab, role }

pub const warning = "Take care: “sprig reset” means different things in different releases."

// What the picker shows under the six releases, for these counts of results.
pub fn captions(counts: [Int]) -> List<Text> { counts.map(count => "{count} found") }

// The rest is for the translator's tab.

pub const box = "Settings or script"
pub const translate_tab = "Translate settings or a script"
pub const accept = "Accept changes"

pub fn open_with(release: Str, text: Str) -> BrowserTab {
  tab = open_tab("/?release={release}")
  tab.click(translate_tab)
  tab.paste(box, text)
  tab
}

pub fn paste_over(tab: BrowserTab, text: Str) {
  tab.press_in(box, "ctrl+a")
  tab.paste(box, text)
}

pub fn search_and_return(tab: BrowserTab) {
  tab.type("Search", "tank")
  tab.click("Clear")
  tab.click(translate_tab)
}

// What Copy gives, which is also what's shown, though a test reads that without its extra spaces.
pub fn copy_from(tab: BrowserTab) -> Text {
  tab.click("Copy")
  copied = tab.copied() else panic("Nothing was copied.")
  expect tab.texts(css(".line")).join(" ").words().list() == copied.words().list()
  copied
}

pub fn summary_of(tab: BrowserTab) -> Text { tab.texts(css("#report [role=status]")).join("") }

pub fn alerts_of(tab: BrowserTab) -> List<Text> { tab.texts(role(:alert)) }

// Whether the word "secret" is neither stored nor in the address.
pub fn is_kept_to_itself(tab: BrowserTab) -> Bool {
  areas: List<TabStorageArea> = [:local, :session, :device, :tab, :unsent]
  stored = areas.flat_map(area => tab.stored_keys(area).filter_map(key => tab.stored(area, key)))
  not (stored + [tab.address()]).any(text => text.contains("secret"))
}
