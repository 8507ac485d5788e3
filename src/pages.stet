// A page's elements, in the order of their start tags.
import ./html_events { Place }

// `parent` and `previous_sibling` are positions in the page's list. An element whose start tag was
// left out, as a tbody's often is, has no place.
pub data Element {
  tag: Text,
  attributes: Map<Text, Text>,
  place: Place?,
  parent: Size?,
  previous_sibling: Size?,
  content: Content = :nothing,
  is_in_template: Bool = false,  // A template's content isn't in the page until a script copies it.
}

pub type Content = nothing | spaces | something

// A reason to think that a browser may arrange the page's elements in another way.
pub table Oddity | message: Str {
  misnested      | "tags are misnested or left open"
  misplaced      | "something is where HTML doesn't allow it"
  too_deep       | "elements are nested too deeply"
}

pub data Doubt { oddity: Oddity, place: Place }

pub data Page {
  elements: List<Element>,
  may_have_quirks: Bool,  // In quirks mode, a browser ignores the case of classes and ids.
  doubt: Doubt?,
}
