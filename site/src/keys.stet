// The keyboard: / goes to the search field, and the arrows go from there through the results.
// Ctrl+Z and redo go to the translator's box.
import widgets/list_keys
import widgets/shortcuts
import ./translate/typing { Direction }
import ./views/translator

type Shortcut = search

const result_links = "#results h3 a"

live commands = [
  shortcuts.Command { id: Shortcut.search, label: "Search", keys: "/" },
  shortcuts.Command { id: Shortcut.search, label: "Search", keys: "mod+k" },
]

var listener = shortcuts.Listener()

pub fn press(key: KeyEvent) {
  if @listener.press(key, @commands) is not none {
    Window.focus("query")
  } else if key.key == "Enter" and is_in_search_field() {
    key.prevent_default()
    Window.focus_match(result_links, 0)
  } else if list_keys.move_for(key.key, :column) is some(move) and move is :next | :previous {
    step_through_results(key, move)
  } else if direction_of(key) is some(direction) and is_undo_for_box() {
    key.prevent_default()
    translator.step(direction)
  }
}

fn direction_of(key: KeyEvent) -> Direction? {
  match try shortcuts.keys_of(key) {
    "mod+z" => :back
    "mod+shift+z" => :forward
    "mod+y" if key.ctrl => :forward
    else => none
  }
}

// Undo from the browser's menus sends no key. Their Redo stays disabled, with nothing undone.
pub fn before_input(input: TextEvent) {
  if input.input_type == "historyUndo" and is_undo_for_box() {
    input.prevent_default()
    translator.step(:back)
  }
}

// A browser keeps one list of steps for all its fields. Left to itself, it could bring back an
// earlier search in place of the box.
fn is_undo_for_box() -> Bool {
  not is_in_search_field() and not Window.find("#source", "id").is_empty()
}

// The translator's fields have their own use for Enter.
fn is_in_search_field() -> Bool {
  Window.find("#query", "id").any(((_, is_focused)) => is_focused)
}

// The field comes before the first result and after the last. Elsewhere the arrows are left alone,
// and so they are with a modifier, which makes them select text or scroll.
fn step_through_results(key: KeyEvent, move: list_keys.Move) {
  if key.shift or key.ctrl or key.alt or key.meta { return }

  links = Window.find(result_links, "href")
  current = links.find_where(((_, is_focused)) => is_focused)
  if links.is_empty() or (current is none and not key.in_text_field) { return }

  key.prevent_default()
  match list_keys.item_after(move, current, links.size, :leave, _ => true) {
    some(position) => Window.focus_match(result_links, position)
    none => Window.focus("query")
  }
}
