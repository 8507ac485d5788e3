// How well a selector fits an element. A saved page doesn't settle every question, so there's more
// to say than yes or no.

// These are in order, so "and" takes the lower of two and "or" takes the higher.
pub type Fit =
  | no             // Nothing could make it match.
  | if_rearranged  // It doesn't match, but the page's structure is uncertain.
  | later          // It doesn't match as the page is saved, though it might start to.
  | perhaps        // It may or may not match as the page is saved.
  | for_now        // It matches as the page is saved, though it might stop.
  | yes            // Nothing could stop it matching.

pub fn Fit.of(is_match: Bool) -> Fit {
  if is_match { :yes } else { :no }
}

pub fn Fit.is_above(self, other: Fit) -> Bool { Int(self) > Int(other) }

pub fn both(a: Fit, b: Fit) -> Fit {
  if a.is_above(b) { b } else { a }
}

pub fn either(a: Fit, b: Fit) -> Fit {
  if a.is_above(b) { a } else { b }
}

pub table opposite(fit: Fit) -> Fit {
  :no                      => :yes
  :if_rearranged or :later => :for_now
  :perhaps                 => :perhaps
  :for_now                 => :later
  :yes                     => :no
}
