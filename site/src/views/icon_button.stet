import icons { Drawing, Icon }

pub view IconButton(label: Str, icon: Drawing, ...button) {
  <button class="ghost icon" aria-label={label} data-tip={label} ...><Icon name={icon}/></button>
}
