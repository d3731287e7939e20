import icons { Icon }

// A row's small button. Its tooltip is the verb, and a screen reader also hears what that acts on.
pub view IconButton(icon: icons.Drawing, verb: Str, object: Str, ...button) {
  <button type="button" class="ghost icon small" aria-label="{verb} {object}" data-tip={verb} ...>
    <Icon name={icon}/>
  </button>
}
