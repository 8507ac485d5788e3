// Matches a selector against all of a page's elements at once. Each part of the selector takes one
// pass over the page, so nothing backtracks.
import ./fits { Fit }
import ./listed_classes { ListedClasses }
import ./meaning { Node, World, agrees, is_relative, is_truthful, matches, never_matches }
import ./pages { Page }
import ./selectors { Relation, Selector }
import ./simple_tests

pub data Match { position: Size, fit: Fit }

// Returns the first of the elements that best fit any of the selectors, or none if they can't match
// on this page.
pub fn best_match(selectors: [Selector], page: Page, listed: ListedClasses) -> Match? {
  // No match is missed, whatever scripts and visitors do.
  claim if result is none {
    every selector in selectors { never_matches(selector, page, listed) }
  }

  // No match is made up.
  claim if result is some(found) {
    found.position < page.elements.size
      and is_truthful(found.fit, :any_of(selectors), page, listed, found.position)
  }

  if are_hopeless(selectors, page, listed) { return none }

  var best: Match? = none
  for position, fit in fit_each_to_any(selectors, page, listed) {
    if fit.is_above(best?.fit else :no) { best = Match { position, fit } }
  }

  prove if best is none { never_matches(:any_of(selectors), page, listed) }
  best
}

pub fn can_match(selector: Selector, page: Page, listed: ListedClasses) -> Bool {
  claim result or never_matches(selector, page, listed)

  not is_hopeless(selector, page, listed)
    and fit_each(selector, page, listed).any(fit => fit is not :no)
}

fn are_hopeless(selectors: [Selector], page: Page, listed: ListedClasses) -> Bool {
  claim if result {
    every selector in selectors { never_matches(selector, page, listed) }
  }

  for selector in selectors {
    if not is_hopeless(selector, page, listed) { return false }
  }

  true
}

fn is_hopeless(selector: Selector, page: Page, listed: ListedClasses) -> Bool {
  claim if result { never_matches(selector, page, listed) }

  match selector {
    :simple(test) => simple_tests.is_hopeless(test, page, listed)
    :all_of(parts) => parts.any(part => is_hopeless(part, page, listed))
    :any_of(choices) => are_hopeless(choices, page, listed)
    :opposite(_) => false
    :has_relative(_, relative) => is_hopeless(relative, page, listed)
  }
}

fn fit_each(selector: Selector, page: Page, listed: ListedClasses) -> List<Fit> {
  claim result.size == page.elements.size
  claim every at, fit in result { is_truthful(fit, selector, page, listed, at) }

  count = page.elements.size
  if is_hopeless(selector, page, listed) { return List.filled(count, Fit.no) }

  match selector {
    :simple(test) => simple_tests.fit_each(test, page, listed)
    :all_of(parts) => {
      var total = List.filled(count, Fit.yes)
      for done, part in parts {
        invariant every at, fit in total {
          every world: World {
            every node: Node {
              node.at != at or agrees(fit, world, every earlier in parts[..done] {
                matches(earlier, page, listed, world, node)
              })
            }
          }
        }

        next = fit_each(part, page, listed)
        total = List.filled_by(count, at => fits.both(total[at], next[at]))
      }

      total
    }
    :any_of(choices) => fit_each_to_any(choices, page, listed)
    :opposite(inner) => fit_each(inner, page, listed).map(fit => fits.opposite(fit))
    :has_relative(relation, relative) => {
      relatives = fit_each(relative, page, listed)
      as_built = best_of_relatives(relation, page, relatives)
      prove every at, fit in as_built {
        every world: World {
          agrees(fit, world, any other in 0..at {
            is_relative(other, relation, page, at)
              and matches(relative, page, listed, world, Node { at: other, serial: 0 })
          })
        }
      }

      if not page.is_loose() { return as_built }

      prove if every fit in relatives { fit is :no } { never_matches(relative, page, listed) }
      loosen(as_built, relatives)
    }
  }
}

fn fit_each_to_any(choices: [Selector], page: Page, listed: ListedClasses) -> List<Fit> {
  claim result.size == page.elements.size
  claim every at, fit in result { is_truthful(fit, :any_of(choices), page, listed, at) }

  count = page.elements.size
  var total = List.filled(count, Fit.no)
  for done, choice in choices {
    invariant every at, fit in total {
      every world: World {
        every node: Node {
          node.at != at or agrees(fit, world, any earlier in choices[..done] {
            matches(earlier, page, listed, world, node)
          })
        }
      }
    }

    next = fit_each(choice, page, listed)
    total = List.filled_by(count, at => fits.either(total[at], next[at]))
  }

  total
}

spec fn is_best_of_relatives(
  fit: Fit,
  relation: Relation,
  page: Page,
  relatives: [Fit],
  at: Int,
) -> Bool {
  (every other in 0..at {
    if is_relative(other, relation, page, at) { Int(fit) >= Int(relatives.get(other) else :no) }
  })
    and (fit is :no or any other in 0..at {
      is_relative(other, relation, page, at) and relatives.get(other) == fit
    })
}

// Returns, for each element, the best fit among its relatives.
fn best_of_relatives(relation: Relation, page: Page, relatives: [Fit]) -> List<Fit> {
  claim result.size == page.elements.size
  claim every at, fit in result { is_best_of_relatives(fit, relation, page, relatives, at) }

  var best = List<Fit>()
  for element in page.elements {
    link = if relation is :parent | :ancestor { element.parent } else { element.previous_sibling }
    best.push(match link {
      none => :no
      some(next) if relation is :ancestor | :earlier_sibling =>
        fits.either(relatives[next], best[next])
      some(next) => relatives[next]
    })
  }

  best
}

// On a loose page, any element could turn out to be the relative, and none is sure to be.
fn loosen(as_built: [Fit], relatives: [Fit]) -> List<Fit> {
  claim result.size == as_built.size
  claim every at, fit in result {
    every world: World {
      if world.is_as_saved {
        meaning.settled(fit, world) == meaning.settled(as_built[at], world)
      } else {
        meaning.settled(fit, world) is none
          or (fit is :no and every other in relatives { other is :no })
      }
    }
  }

  least: Fit = if relatives.all(fit => fit is :no) { :no } else { :if_rearranged }
  as_built.map(fit => fits.either(least, fits.both(fit, :for_now)))
}
