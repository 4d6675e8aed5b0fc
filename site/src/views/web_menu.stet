// The list of webs, and what can be done with the one that's open.
import icons { Icon }
import widgets/dialog { Dialog }
import widgets/menus { Menu, MenuItem }
import ../desk
import ../keys
import ../map/layouts { Layout }

// A closed <select> would jump to the web that starts with a character, and the shortcuts would
// leave the key to it. An open one's keys don't come here, and Space opens it.
fn press_key(event: KeyEvent) {
  is_typing = event.in_text_field and event.key.char_count() == 1 and event.key != " "
  if not is_typing or not event.target_is_self { return }
  keys.press(KeyEvent { ..event, in_text_field: false })
  event.prevent_default()
}

pub view WebMenu() {
  var is_renaming = false
  live is_design = desk.source is :design(_)

  <select
    aria-label="Web"
    value={desk.source.choice()}
    on.change={desk.choose(value)}
    on.keydown={press_key(event)}
  >
    for layout in Layout.all {
      <option value={layout.name}>{layout.label}</option>
    }
    if desk.source is :linked(name) {
      <option value={desk.source.choice()}>"{name} (link)"</option>
    }
    if not desk.designs.is_empty() {
      <optgroup label="Your designs">
        for design in desk.designs key design.choice() {
          <option value={design.choice()}>{design.name()}</option>
        }
      </optgroup>
    }
  </select>
  <Menu
    class="ghost icon"
    aria-label="Rename, duplicate or delete"
    data-tip="Rename, duplicate or delete"
  >
    view label() { <Icon name={icons.ellipsis}/> }
    <MenuItem disabled={not @is_design} on.click={@is_renaming = true}>"Rename"</MenuItem>
    <MenuItem on.click={desk.duplicate()}>"Duplicate"</MenuItem>
    <MenuItem disabled={not @is_design} on.click={desk.delete()}>"Delete"</MenuItem>
  </Menu>
  if @is_renaming and @is_design { <RenameDialog on.close={@is_renaming = false}/> }
}

view RenameDialog(on.close) {
  var typed = desk.source.name()
  var problem: Text? = none

  fn rename() {
    @problem = desk.rename(@typed)
    if @problem is none { on.close() }
  }

  <Dialog aria-label="Rename this design" on.close={on.close()}>
    <form on.submit={rename()}>
      <h2>"Rename this design"</h2>
      <label>
        "Name"
        <input
          autofocus
          autocomplete="off"
          aria-invalid={@problem is not none}
          value={edit @typed}
        />
      </label>
      if @problem is some(problem) { <p class="danger" role="alert">{problem}</p> }
      <footer>
        <button type="button" on.click={on.close()}>"Cancel"</button>
        <button class="primary">"Save"</button>
      </footer>
    </form>
  </Dialog>
}
