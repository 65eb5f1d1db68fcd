// The parts of the page that are given the focus, or whose events are told apart from the rest.
import browser

pub table Part | id: Literal {
  bowl         | "glass"
  step_back    | "step-back"
  welcome      | "welcome"
}

pub fn Part.focus(self) { Window.focus(@id) }

// The part on which an event happened, if it was on one of these.
pub fn target_of(event: EventHandle) -> Part? {
  element = try browser.event_of(event)?.target?.as<Element>()
  Part.all.first_where(part => part.id == element.id)
}
