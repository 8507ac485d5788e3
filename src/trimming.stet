// Takes dead selectors out of a list, and leaves the rest of its text as it was.
import ./selector_parser { Entry, SelectorList, parse_list }
import ./selectors { Selector }
import ./stylesheet { Prelude }

// `lost` has the selectors that were taken out, as they were written and in order.
pub data Trimmed { prelude: Prelude, lost: List<List<u8>> }

// Read afresh, the shorter list has the same selectors in the same order, less just the dead ones.
pub spec fn loses_only(dead: Set<Selector>, prelude: Prelude, shorter: Prelude) -> Bool {
  (before, after) = (parse_list(prelude), parse_list(shorter))
  shorter.encoding == prelude.encoding
    and after.unknown == before.unknown
    and after.understood == before.understood.filter(selector => not dead.has(selector))
}

// The list has no comment. Each of its entries is either given as lost or written out, and at least
// one is written.
pub spec fn is_cut_from(prelude: Prelude, trimmed: Trimmed, dead: Set<Selector>) -> Bool {
  layout = selector_parser.lay_out(prelude)
  lost = layout.entries.filter(entry => entry.selector is some(selector) and dead.has(selector))
  left =
    layout.entries.filter(entry => not (entry.selector is some(selector) and dead.has(selector)))
  not layout.has_comment
    and trimmed.lost == lost.map(entry => entry.text)
    and (any entry in left { entry.text.size > 0 })
    and trimmed.prelude.text == left[0].text + selector_parser.joined(left[1..]) + layout.tail
}

// Returns none if the list is left whole.
pub fn trim(prelude: Prelude, dead: Set<Selector>) -> Trimmed? {
  claim if result is some(trimmed) {
    loses_only(dead, prelude, trimmed.prelude) and is_cut_from(prelude, trimmed, dead)
  }

  layout = selector_parser.lay_out(prelude)
  if layout.has_comment { return none }  // It could be about any of the selectors.

  lost = layout.entries.filter(entry => is_dead(entry, dead))
  left = layout.entries.filter(entry => not is_dead(entry, dead))
  if lost.is_empty() or left.all(entry => entry.text.is_empty()) { return none }

  text = left[0].text + left[1..].flat_map(entry => entry.separator + entry.text) + layout.tail
  shorter = Prelude { text, encoding: prelude.encoding }

  // In a broken list, a dead selector may be all that stops its neighbor from being read as an
  // at-rule, or from swallowing the brace.
  whole = layout.into_list()
  understood = whole.understood.filter(selector => not dead.has(selector))
  if not reads_as(shorter, SelectorList { understood, unknown: whole.unknown }) { return none }

  Trimmed { prelude: shorter, lost: lost.map(entry => entry.text) }
}

fn is_dead(entry: Entry, dead: Set<Selector>) -> Bool {
  entry.selector is some(selector) and dead.has(selector)
}

// Whether the text, with braces after it, is one ordinary rule with just these selectors.
fn reads_as(prelude: Prelude, list: SelectorList) -> Bool {
  sheet = stylesheet.parse(concat([prelude.text, `{}`])) catch stylesheet.UnsupportedEncoding(_) {
    return false
  }

  [rule] = sheet.rules else return false
  rule.obstacle() is none and rule.prelude.text == prelude.text and parse_list(prelude) == list
}
