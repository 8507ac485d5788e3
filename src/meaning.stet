// What it means for a selector to match, in plain true and false. Only claims use this.
import ./fits { Fit }
import ./pages { Page }
import ./script_classes { ScriptClasses }
import ./selectors { Relation, Selector, Test }
import ./simple_tests

// One state of a page: either as it was saved, or after scripts and visitors have changed it.
// Where simple_tests leaves an answer open, it's yes for the tests and elements that are listed.
pub spec data World { is_as_saved: Bool, passed: List<(Test, Int)> }

// What a fit says about a match in a world, or none if it leaves that open.
pub spec fn settled(fit: Fit, world: World) -> Bool? {
  match fit {
    :no => false
    :if_rearranged | :later => if world.is_as_saved { false } else { none }
    :perhaps => none
    :for_now => if world.is_as_saved { true } else { none }
    :yes => true
  }
}

pub spec fn agrees(fit: Fit, world: World, is_match: Bool) -> Bool {
  (settled(fit, world) else is_match) == is_match
}

// Whether the fit is right about the element at `at`, in every world.
pub spec fn is_truthful(
  fit: Fit,
  selector: Selector,
  page: Page,
  scripts: ScriptClasses,
  at: Int,
) -> Bool {
  every world: World {
    agrees(fit, world, matches(selector, page, scripts, world, at))
  }
}

pub spec fn never_matches(selector: Selector, page: Page, scripts: ScriptClasses) -> Bool {
  every at in 0..page.elements.size {
    every world: World { not matches(selector, page, scripts, world, at) }
  }
}

pub spec fn matches_as_saved(
  selector: Selector,
  page: Page,
  scripts: ScriptClasses,
  at: Int,
) -> Bool {
  every world: World {
    if world.is_as_saved { matches(selector, page, scripts, world, at) }
  }
}

pub spec fn matches(
  selector: Selector,
  page: Page,
  scripts: ScriptClasses,
  world: World,
  at: Int,
) -> Bool {
  match selector {
    :simple(test) =>
      settled(simple_fit(test, page, scripts, at), world) else world.passed.has((test, at))
    :all_of(parts) => every part in parts { matches(part, page, scripts, world, at) }
    :any_of(parts) => any part in parts { matches(part, page, scripts, world, at) }
    :opposite(inner) => not matches(inner, page, scripts, world, at)
    :has_relative(relation, relative) => any other in 0..at {
      is_relative(other, relation, page, at) and matches(relative, page, scripts, world, other)
    }
  }
}

// The simple tests are taken at their word.
pub spec fn simple_fit(test: Test, page: Page, scripts: ScriptClasses, at: Int) -> Fit {
  if simple_tests.is_hopeless(test, page, scripts) { return :no }
  simple_tests.fit_each(test, page, scripts).get(at) else :perhaps
}

// Whether `other` is, say, an ancestor of the element at `at`.
pub spec fn is_relative(other: Int, relation: Relation, page: Page, at: Int) -> Bool {
  claim if result { other < at }
  decreases max(at, 0)

  element = page.elements.get(at) else return false
  match relation {
    :parent => element.parent is some(parent) and parent == other
    :previous_sibling => element.previous_sibling is some(sibling) and sibling == other
    :ancestor => element.parent is some(parent)
      and parent < at
      and (parent == other or is_relative(other, relation, page, parent))
    :earlier_sibling => element.previous_sibling is some(sibling)
      and sibling < at
      and (sibling == other or is_relative(other, relation, page, sibling))
  }
}
