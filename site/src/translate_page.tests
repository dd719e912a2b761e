// The tab that translates settings and scripts.
import test_tabs { BrowserTab, css, open_tab, role }

with test_tabs

const box = "Settings or script"
const translate_tab = "Translate settings or a script"

const settings = """
  # dryLevel tuned in May
  dryLevel = 35
  pumpMinutes = 10  # big beds

    ventTemp=24
  SMSGatewayURL = secret
  """

fn open_with(release: Str, text: Str) -> BrowserTab {
  tab = open_tab("/?release={release}")
  tab.click(translate_tab)
  tab.paste(box, text)
  tab
}

// What Copy gives, which is also what's shown, though a test reads that without its extra spaces.
fn copy_from(tab: BrowserTab) -> Text {
  tab.click("Copy")
  copied = tab.copied() else panic("Nothing was copied.")
  expect tab.texts(css(".line")).join(" ").words().list() == copied.words().list()
  copied
}

test "a settings file is shown for the picked release, with its changes highlighted" {
  tab = open_with("v5", settings)
  expect copy_from(tab) == """
    # dryLevel tuned in May
    moisture_threshold = 35
    maxRunSeconds = 600  # big beds

      cooling_setpoint=24
    # SMSGatewayURL = secret
    """
  expect tab.is_visible("Copied.")
  expect tab.texts(css("#translation mark"))
    == ["moisture_threshold", "maxRunSeconds", "600", "cooling_setpoint", "#"]

  tab.click("1.0 Alder")
  expect copy_from(tab) == settings and tab.count(css("#translation mark")) == 0
}

test "an empty box offers an example, and nothing to copy" {
  tab = open_tab("/")
  tab.click(translate_tab)
  expect not tab.is_visible("Copy")
  tab.click("Try an example")
  expect tab.is_focused(box) and not tab.is_visible("Try an example")
  expect copy_from(tab).contains("soilDryLevel = 35")
}

test "the translation follows each key, and the box keeps /, Enter and the arrows" {
  tab = open_with("v2", "dryLeve")
  for (key, shown) in [
    ("l", "soilDryLevel"),
    ("/", "soilDryLevel/"),
    ("enter", "soilDryLevel/|"),
    ("b", "soilDryLevel/|b"),
    ("up", "soilDryLevel/|b"),
    ("left", "soilDryLevel/|b"),
    ("a", "adryLevel/|b"),
    ("down", "adryLevel/|b"),
    ("c", "adryLevel/|bc"),
  ] {
    tab.press(key)
    expect tab.is_focused(box) and tab.texts(css(".line")).join("|") == shown
  }
}

test "one character over the limit gets a message, and no translation" {
  set_time_limit(120s)
  tab = open_with("v6", "dryLevel = 3500\n".repeat(6250))
  tab.click("Copy")
  expect tab.copied() == "watering.start_below = 3500\n".repeat(6250)
  tab.press_in(box, "x")
  expect tab.texts(role(:alert))
    == ["That’s too long to translate. The limit is 100,000 characters."]
  expect tab.count(css("#translation")) == 0 and not tab.is_visible("Copy")
}

test "a phone shows all three tabs, and a long line doesn't widen its page" {
  set_time_limit(120s)
  tab = open_with("v6", "{"x".repeat(296)} = 1\n{"dryLevel=".repeat(40)}")
  tab.resize(390, 800)
  boxes = tab.bounding_boxes(role(:tab))
  expect boxes.size == 3 and boxes.all(one => one.x >= 0.0 and one.x + one.width <= 390.0)
  expect not tab.overflows_horizontally(css("html"))
}
