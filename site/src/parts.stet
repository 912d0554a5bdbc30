// Small pieces that many screens use.
import icons { Icon }
import ../../share/direction { confined }

// An input and its label. If what's typed is refused, Stet puts the reason after the label, inside
// the div.
pub view Field(label: Str, ...input) {<div><label>{label} <input .../></label></div>}

// A name, a title or a spot, which reads in its own direction and leaves its neighbors in theirs.
pub view Isolated(text: Str) { <bdi>{confined(text)}</bdi> }

// Takes the place of a list that has nothing in it.
pub view Empty(icon: icons.Drawing, title: Str, children: view()) {
  <div class="empty">
    <Icon name={icon}/>
    <h3>{title}</h3>
    children()
  </div>
}
