// The list of webs.
import ../desk
import ../map/layouts { Layout }

pub view WebMenu() {
  <select aria-label="Web" value={desk.source.choice()} on.change={desk.choose(value)}>
    for layout in Layout.all {
      <option value={layout.name}>{layout.label}</option>
    }
    if not desk.designs.is_empty() {
      <optgroup label="Your designs">
        for design in desk.designs key design.choice() {
          <option value={design.choice()}>{design.name()}</option>
        }
      </optgroup>
    }
  </select>
}
