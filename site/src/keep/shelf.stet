// The designs that are saved in the browser. Each has a key of its own, so damage to one leaves the
// others alone.
import codec
import page
import ./names { is_taken, numbered }
import ../map/layouts { Layout }

// This area outlasts a crash of the browser.
const area = page.StorageArea.unsent
pub const prefix = "design/"
const last_key = "last web"

// This key says which tab noted the last web.
const tab_key = "last tab"
var this_tab = codec.hex(Random.bytes(8))

// A design's text, as this tab last read or wrote it. Another tab may have changed it since.
pub data Saved { name: Text, text: Text }

// What came of a save. `saved` is what this tab now has on the shelf, which is out of date unless
// `is_saved`. `is_overtaken` says that another tab had changed or deleted what it had.
pub data Receipt { name: Text, saved: Saved?, is_saved: Bool, is_overtaken: Bool }

// After a crash the shelf is out of date, until what was lost has been read back from a file, a
// moment after the page opens. A tab's files are read in turn, so this waits behind that one.
pub fn wait_until_whole() { _ = await Storage.get_file(last_key) }

pub fn design_names() -> List<Text> {
  Storage.keys(area).filter_map(key => key.strip_prefix(prefix).map(name => Text(name)))
}

// The names of the ready-made webs and the designs, but for one design's.
pub fn taken_names(besides: Str? = none) -> List<Text> {
  Layout.all.map(it => Text(it.label)) + design_names().filter(name => name != besides)
}

pub fn find(name: Str) -> Saved? {
  Saved { name, text: try Storage.get(area, "{prefix}{name}") }
}

pub fn holds(saved: Saved) -> Bool { find(saved.name) == saved }

// Saves a design in place of `earlier`. Its name is numbered if it's taken, as it is when another
// tab has changed `earlier`.
pub fn save(wanted: Str, text: Str, earlier: Saved?) -> Receipt {
  // It writes only to a free name, or over the very text that this tab had there.
  claim before Storage.set_if_unchanged(_, key, replaced, written) {
    written == text
      and (replaced is none
        or (earlier is some(it) and key == "{prefix}{it.name}" and replaced == it.text))
  }

  // A design's old name goes only once it's been saved under the new one.
  claim before remove(removed) {
    removed == earlier and Storage.set_if_unchanged returned true
  }

  claim if result.is_saved { Storage.set_if_unchanged returned true }

  own: Saved? = if earlier is some(it) and holds(it) { it } else { none }
  is_overtaken = own != earlier
  var taken = taken_names(besides: own?.name)
  if is_overtaken and earlier is some(it) { taken.push(it.name) }
  name: Text = if is_taken(wanted, taken) { numbered(wanted, taken) } else { wanted }

  replaced: Text? = if own?.name == name { own?.text } else { none }
  if not Storage.set_if_unchanged(area, "{prefix}{name}", replaced, text) {
    return Receipt { name, saved: own, is_saved: false, is_overtaken }
  }

  if own is some(it) and it.name != name { _ = remove(it) }
  Receipt { name, saved: Saved { name, text }, is_saved: true, is_overtaken }
}

// Returns false if the design is still there, as it is if another tab has changed it.
pub fn remove(saved: Saved) -> Bool {
  claim before Storage.set(_, key, _) {
    key == "{prefix}{saved.name}" and holds(saved) returned true
  }

  if holds(saved) { _ = Storage.set(area, "{prefix}{saved.name}", none) }
  find(saved.name) is none
}

// The web that was last in use in this tab, and then in any. If this tab was the last to note one,
// that's its latest, since a tab that's restored after a crash may have lost its own note.
pub fn last_used() -> List<Text> {
  (own, latest) = (Storage.get(:session, last_key), Storage.get(area, last_key))
  was_last = Storage.get(:session, tab_key) is some(tab) and Storage.get(area, tab_key) == tab
  [if was_last { latest } else { own }, latest].filter_map(it => it)
}

// Nothing that was drawn is lost if this fails.
pub fn note_use(choice: Str) {
  _ = Storage.set(:session, last_key, choice)
  _ = Storage.set(:session, tab_key, @this_tab)
  is_noted = Storage.set(area, last_key, choice)
  _ = Storage.set(area, tab_key, if is_noted { @this_tab } else { none })
}
