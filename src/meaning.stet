// What it means for a selector to match, in plain true and false. Only claims use this, and it
// calls none of the code that does the matching.
import ./fits { Fit }
import ./listed_classes { ListedClasses }
import ./pages { Element, Page, counted_rank }
import ./selectors { AttributeTest, Operator, Relation, Selector, Test }

// One state of a page: either as it was saved, or after scripts and visitors have changed it.
pub spec data World {
  is_as_saved: Bool,
  has_quirks: Bool,  // This only counts on a page that may have them.
  ignores_spaces: Bool,  // Whether an element that holds only spaces is :empty.
  passed: List<(Test, Node)>,  // Where an answer is open, it's yes for these tests and elements.
  links: List<Link>,  // Where the structure is open, these take the place of the tree as built.
}

// The element at `at`, or a copy of it. A script can use a template many times, and a browser's
// repair can repeat an element.
pub spec data Node { at: Int, serial: Int }

// Says that `relative` is, say, an ancestor of `node`. Any links are allowed, even ones that no
// tree could have.
pub spec data Link { node: Node, relation: Relation, relative: Node }

// What a fit says about a match in a world, or none if it leaves that open.
pub spec fn settled(fit: Fit, world: World) -> Bool? {
  match fit {
    :no => false
    :if_rearranged | :later => if world.is_as_saved { false } else { none }
    :perhaps => none
    :for_now => if world.is_as_saved { true } else { none }
    :yes => true
  }
}

pub spec fn agrees(fit: Fit, world: World, is_match: Bool) -> Bool {
  (settled(fit, world) else is_match) == is_match
}

// Whether the fit is right about the element at `at`, in every world.
pub spec fn is_truthful(
  fit: Fit,
  selector: Selector,
  page: Page,
  listed: ListedClasses,
  at: Int,
) -> Bool {
  every world: World {
    every node: Node {
      if node.at == at {
        agrees(fit, world, matches(selector, page, listed, world, node))
      }
    }
  }
}

pub spec fn never_matches(selector: Selector, page: Page, listed: ListedClasses) -> Bool {
  every world: World {
    every node: Node {
      if 0 <= node.at < page.elements.size { not matches(selector, page, listed, world, node) }
    }
  }
}

pub spec fn matches_as_saved(
  selector: Selector,
  page: Page,
  listed: ListedClasses,
  at: Int,
) -> Bool {
  every world: World {
    if world.is_as_saved {
      matches(selector, page, listed, world, Node { at, serial: 0 })
    }
  }
}

pub spec fn matches(
  selector: Selector,
  page: Page,
  listed: ListedClasses,
  world: World,
  node: Node,
) -> Bool {
  match selector {
    :simple(test) => passes(test, page, listed, world, node)
    :all_of(parts) => every part in parts { matches(part, page, listed, world, node) }
    :any_of(parts) => any part in parts { matches(part, page, listed, world, node) }
    :opposite(inner) => not matches(inner, page, listed, world, node)
    :has_relative(relation, relative) if is_rearranged(page, world) => any link in world.links {
      link.node == node
        and link.relation == relation
        and 0 <= link.relative.at < page.elements.size
        and matches(relative, page, listed, world, link.relative)
    }
    :has_relative(relation, relative) => any other in 0..node.at {
      is_relative(other, relation, page, node.at)
        and matches(relative, page, listed, world, Node { at: other, serial: 0 })
    }
  }
}

pub spec fn passes(
  test: Test,
  page: Page,
  listed: ListedClasses,
  world: World,
  node: Node,
) -> Bool {
  opaque

  at = node.at
  element = page.elements.get(at) else return false
  is_open = test is :state(_)
    or (test is :ignores_case and element.may_keep_case)
    or (not world.is_as_saved and can_change(test, page, listed, at))
  if is_open { return world.passed.has((test, node)) }

  match test {
    :tag(name) => element.tag == name
    :id(_) | :class(_) | :attribute(_) =>
      has_attributes_for(test, element, page.may_have_quirks and world.has_quirks)
    :root => at == 0
    :empty => element.content is :nothing or (element.content is :spaces and world.ignores_spaces)
    :position(position) => any n: Int {
      n >= 0
        and position.step * n + position.offset
          == counted_rank(page.elements, at, position.counting)
    }
    :ignores_case => true
    :state(_) => false
  }
}

pub spec fn has_attributes_for(test: Test, element: Element, ignores_case: Bool) -> Bool {
  match test {
    :id(name) => element.attributes.get("id") is some(id) and is_same_name(id, name, ignores_case)
    :class(name) => any class in classes_of(element) { is_same_name(class, name, ignores_case) }
    :attribute(wanted) => has_attribute(element, wanted)
    else => false
  }
}

// Whether the answer depends on which of a broken page's html or body tags a browser applies.
pub spec fn depends_on_merging(test: Test, element: Element, page: Page) -> Bool {
  page.doubt is not none and element.has_unsure_attributes and any other in page.elements {
    other.tag == element.tag and has_attributes_for(test, other, page.may_have_quirks)
  }
}

// Whether a script, a visitor or a browser's repair could change the saved page's answer.
pub spec fn can_change(test: Test, page: Page, listed: ListedClasses, at: Int) -> Bool {
  element = page.elements.get(at) else return false
  depends_on_merging(test, element, page) or match test {
    :tag(_) | :id(_) | :root | :ignores_case => false
    :class(name) => listed.has(name)
    :attribute(wanted) => (wanted.name == "open" and element.tag is "details" | "dialog")
      or (can_be_revealed(element, wanted.name) and has_attribute(element, wanted))
      or (wanted.name == "class"
        and not listed.is_empty()
        and could_spell(wanted.value, element, listed))
    :empty => has_uncertain_structure(page) or can_be_edited(page.elements, at)
    :position(_) => has_uncertain_structure(page)
    :state(_) => true
  }
}

// A browser takes hidden=until-found off when a search finds the text. It gives it no other value.
pub spec fn can_be_revealed(element: Element, attribute: Str) -> Bool {
  attribute == "hidden"
    and element.attributes.get(attribute) is some(value)
    and value.lower_ascii() == "until-found"
}

// A visitor can fill or empty an element that has contenteditable, and any element inside it.
pub spec fn can_be_edited(elements: [Element], at: Int) -> Bool {
  decreases max(at, 0)

  element = elements.get(at) else return false
  (element.attributes.get("contenteditable") is some(value) and value.lower_ascii() != "false")
    or (element.parent is some(parent) and parent < at and can_be_edited(elements, parent))
}

// On a page with a warning or a template, any element may be related to any other.
pub spec fn is_rearranged(page: Page, world: World) -> Bool {
  not world.is_as_saved and has_uncertain_structure(page)
}

pub spec fn has_uncertain_structure(page: Page) -> Bool {
  page.doubt is not none or any element in page.elements { element.is_in_template }
}

// Whether each word of `text` could be found in the class attribute, once scripts have rewritten
// it.
pub spec fn could_spell(text: Str, element: Element, listed: ListedClasses) -> Bool {
  saved = (element.attributes.get("class") else "").lower_ascii()
  every word in pages.split_words(text.lower_ascii()) {
    saved.contains(word) or listed.any_contains(word)
  }
}

pub spec fn classes_of(element: Element) -> [Text] {
  pages.split_words(element.attributes.get("class") else "")
}

pub spec fn is_same_name(a: Str, b: Str, ignores_case: Bool) -> Bool {
  a == b or (ignores_case and a.lower_ascii() == b.lower_ascii())
}

pub spec fn has_attribute(element: Element, wanted: AttributeTest) -> Bool {
  value = element.attributes.get(wanted.name) else return false
  if wanted.ignores_case {
    is_accepted(value.lower_ascii(), wanted.operator, wanted.value.lower_ascii())
  } else {
    is_accepted(value, wanted.operator, wanted.value)
  }
}

pub spec fn is_accepted(value: Str, operator: Operator, wanted: Str) -> Bool {
  match operator {
    :exists => true
    :equals => value == wanted
    :has_word => any word in pages.split_words(value) { word == wanted }
    :has_dash_prefix =>
      value == wanted or (appears_at(value, wanted, 0) and value.get(wanted.size) == '-')
    :starts_with => wanted.size > 0 and appears_at(value, wanted, 0)
    :ends_with => wanted.size > 0 and appears_at(value, wanted, value.size - wanted.size)
    :contains => wanted.size > 0
      and any start in 0..=value.size { appears_at(value, wanted, start) }
  }
}

// Whether `other` is, say, an ancestor of the element at `at`.
pub spec fn is_relative(other: Int, relation: Relation, page: Page, at: Int) -> Bool {
  claim if result { other < at }
  decreases max(at, 0)

  element = page.elements.get(at) else return false
  match relation {
    :parent => element.parent is some(parent) and parent == other
    :previous_sibling => element.previous_sibling is some(sibling) and sibling == other
    :ancestor => element.parent is some(parent)
      and parent < at
      and (parent == other or is_relative(other, relation, page, parent))
    :earlier_sibling => element.previous_sibling is some(sibling)
      and sibling < at
      and (sibling == other or is_relative(other, relation, page, sibling))
  }
}
