// The designs that are saved in the browser. Each has a key of its own, so damage to one leaves the
// others alone.
import page
import ./names { is_taken, numbered }
import ../map/layouts { Layout }

// This area outlasts a crash of the browser.
const area = page.StorageArea.unsent
pub const prefix = "design/"
const last_key = "last web"

// A design's text, as this tab last read or wrote it. Another tab may have changed it since.
pub data Saved { name: Text, text: Text }

// What came of a save. `saved` is what this tab now has on the shelf, which is out of date unless
// `is_saved`. `is_overtaken` says that another tab had changed or deleted what it had.
pub data Receipt { name: Text, saved: Saved?, is_saved: Bool, is_overtaken: Bool }

pub fn design_names() -> List<Text> {
  Storage.keys(area).filter_map(key => key.strip_prefix(prefix).map(name => Text(name)))
}

// The names of the ready-made webs and the designs, but for one design's.
pub fn taken_names(besides: Str? = none) -> List<Text> {
  Layout.all.map(it => Text(it.label)) + design_names().filter(name => name != besides)
}

pub fn find(name: Str) -> Saved? {
  Saved { name, text: try Storage.get(area, "{prefix}{name}") }
}

pub fn holds(saved: Saved) -> Bool { find(saved.name) == saved }

// Saves a design in place of `earlier`. Its name is numbered if it's taken, as it is when another
// tab has changed `earlier`.
pub fn save(wanted: Str, text: Str, earlier: Saved?) -> Receipt {
  // It writes only to a free name, or over the very text that this tab had there.
  claim before Storage.set_if_unchanged(_, key, replaced, written) {
    written == text
      and (replaced is none
        or (earlier is some(it) and key == "{prefix}{it.name}" and replaced == it.text))
  }

  // A design's old name goes only once it's been saved under the new one.
  claim before remove(removed) {
    removed == earlier and Storage.set_if_unchanged returned true
  }

  claim if result.is_saved { Storage.set_if_unchanged returned true }

  own: Saved? = if earlier is some(it) and holds(it) { it } else { none }
  is_overtaken = own != earlier
  var taken = taken_names(besides: own?.name)
  if is_overtaken and earlier is some(it) { taken.push(it.name) }
  name: Text = if is_taken(wanted, taken) { numbered(wanted, taken) } else { wanted }

  replaced: Text? = if own?.name == name { own?.text } else { none }
  if not Storage.set_if_unchanged(area, "{prefix}{name}", replaced, text) {
    return Receipt { name, saved: own, is_saved: false, is_overtaken }
  }

  if own is some(it) and it.name != name { _ = remove(it) }
  Receipt { name, saved: Saved { name, text }, is_saved: true, is_overtaken }
}

// Returns false if the design is still there, as it is if another tab has changed it.
pub fn remove(saved: Saved) -> Bool {
  claim before Storage.set(_, key, _) {
    key == "{prefix}{saved.name}" and holds(saved) returned true
  }

  if holds(saved) { _ = Storage.set(area, "{prefix}{saved.name}", none) }
  find(saved.name) is none
}

// The web that was last in use in this tab, and then in any.
pub fn last_used() -> List<Text> {
  [Storage.get(:session, last_key), Storage.get(area, last_key)].filter_map(it => it)
}

// Nothing that was drawn is lost if this fails.
pub fn note_use(choice: Str) {
  _ = Storage.set(:session, last_key, choice)
  _ = Storage.set(area, last_key, choice)
}
