// Small pieces that many screens use.
import icons { Icon }

// An input and its label. If what's typed is refused, Stet puts the reason after the label, inside
// the div.
pub view Field(label: Str, ...input) {<div><label>{label} <input .../></label></div>}

// Takes the place of a list that has nothing in it.
pub view Empty(icon: icons.Drawing, title: Str, children: view()) {
  <div class="empty">
    <Icon name={icon}/>
    <h3>{title}</h3>
    children()
  </div>
}
