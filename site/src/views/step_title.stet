// The heading of the panel, which takes the focus when the button that had it goes.
const id = "step-title"

pub fn focus() { Window.focus(id) }

pub view StepTitle(children: view()) { <h2 id={id} tabindex="-1">children()</h2> }
