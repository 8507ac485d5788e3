// Tries one simple selector, such as `.menu` or `[href^=http]`, on a page's elements.
import ./fits { Fit }
import ./listed_classes { ListedClasses }
import ./meaning { Node, World, agrees, passes }
import ./pages { Element, Page }
import ./selectors { AttributeTest, Operator, Test }

// A quick way to tell that no element of the page can pass. Most tests end here, on most pages.
pub fn is_hopeless(test: Test, page: Page, listed: ListedClasses) -> Bool {
  claim if result {
    every world: World {
      every node: Node { not passes(test, page, listed, world, node) }
    }
  }

  match test {
    :tag(name) => not page.has_name(:tag, name)
    :id(name) => not page.has_name(:id, name)
    :class(name) => not page.has_name(:class, name) and not listed.has(name)
    :attribute(wanted) =>
      wanted.name is not ("class" | "open") and not page.has_name(:attribute, wanted.name)
    :root | :empty | :position(_) | :ignores_case | :state(_) => false
  }
}

// Returns a fit for each of the page's elements.
pub fn fit_each(test: Test, page: Page, listed: ListedClasses) -> List<Fit> {
  claim result.size == page.elements.size
  claim every at, fit in result {
    every world: World {
      every node: Node {
        if node.at == at { agrees(fit, world, passes(test, page, listed, world, node)) }
      }
    }
  }

  as_merged = fit_each_as_merged(test, page, listed)
  if page.doubt is none { return as_merged }

  List.filled_by(as_merged.size, at => {
    if depends_on_merging(test, page.elements[at], page) {
      fits.either(:if_rearranged, fits.both(as_merged[at], :for_now))
    } else {
      as_merged[at]
    }
  })
}

fn depends_on_merging(test: Test, element: Element, page: Page) -> Bool {
  proved require page.doubt is not none
  claim result == meaning.depends_on_merging(test, element, page)

  element.has_unsure_attributes and any at, other in page.elements {
    other.tag == element.tag and match test {
      :id(name) => id_fit(name, other, page) is not :no
      :class(name) => class_fit(name, page.classes[at], page) is not :no
      :attribute(wanted) => has_attribute(other, wanted)
      else => false
    }
  }
}

fn fit_each_as_merged(test: Test, page: Page, listed: ListedClasses) -> List<Fit> {
  elements = page.elements
  match test {
    :tag(name) => elements.map(element => Fit.of(element.tag == name))
    :id(name) => elements.map(element => id_fit(name, element, page))
    :class(name) if listed.has(name) =>
      page.classes.map(classes => changeable(class_fit(name, classes, page)))
    :class(name) => page.classes.map(classes => class_fit(name, classes, page))
    :attribute(wanted) if wanted.name == "class" and not listed.is_empty() => {
      fit_changing_class_attribute(wanted, elements, listed)
    }
    :attribute(wanted) => elements.map(element => attribute_fit(wanted, element))
    :root => List.filled_by(elements.size, at => Fit.of(at == 0))
    :empty => List.filled_by(elements.size, at => {
      fit = empty_fit(elements[at], page)
      if page.editable[at] { changeable(fit) } else { fit }
    })
    :position(position) => List.filled_by(elements.size, at => {
      structural_fit(position.includes(page.rank(at, position.counting)), page)
    })
    :ignores_case =>
      elements.map(element => if element.may_keep_case { Fit.perhaps } else { Fit.yes })
    :state(_) => List.filled(elements.size, Fit.perhaps)
  }
}

// Turns an answer about the saved page into one that a script or a visitor could reverse.
fn changeable(fit: Fit) -> Fit { fits.either(:later, fits.both(fit, :for_now)) }

fn id_fit(wanted: Str, element: Element, page: Page) -> Fit {
  id = element.attributes.get("id") else return :no
  name_fit(wanted, id, page)
}

// Scripts can rewrite the attribute in many ways, but each word that a test such as `[class*=" a"]`
// looks for has to come from the saved value or from one of their classes.
fn fit_changing_class_attribute(
  wanted: AttributeTest,
  elements: [Element],
  listed: ListedClasses,
) -> List<Fit> {
  claim result.size == elements.size
  claim every at, fit in result {
    fit
      == if meaning.could_spell(wanted.value, elements[at], listed) {
        changeable(attribute_fit(wanted, elements[at]))
      } else {
        attribute_fit(wanted, elements[at])
      }
  }

  needed =
    pages.split_words(wanted.value.lower_ascii()).filter(word => not listed.any_contains(word))
  elements.map(element => {
    saved = (element.attributes.get("class") else "").lower_ascii()
    fit = attribute_fit(wanted, element)
    if needed.all(word => saved.contains(word)) { changeable(fit) } else { fit }
  })
}

fn empty_fit(element: Element, page: Page) -> Fit {
  match element.content {
    :nothing => structural_fit(true, page)
    :spaces => :perhaps  // The standard allows spaces, and browsers don't yet.
    :something => structural_fit(false, page)
  }
}

fn structural_fit(is_match: Bool, page: Page) -> Fit {
  if not page.is_loose() { Fit.of(is_match) } else if is_match { :for_now } else { :if_rearranged }
}

fn attribute_fit(wanted: AttributeTest, element: Element) -> Fit {
  is_match = has_attribute(element, wanted)

  // A browser takes this off when a search finds the text, so a match can end but not begin.
  if is_match and wanted.name == "hidden" and is_hidden_until_found(element) { return :for_now }

  // A visitor can open and close these without any script.
  can_change = wanted.name == "open" and element.tag is "details" | "dialog"
  if can_change { changeable(Fit.of(is_match)) } else { Fit.of(is_match) }
}

fn is_hidden_until_found(element: Element) -> Bool {
  element.attributes.get("hidden") is some(value) and value.equals_no_case_ascii("until-found")
}

fn has_attribute(element: Element, wanted: AttributeTest) -> Bool {
  element.attributes.get(wanted.name) is some(value) and accepts(wanted, value)
}

fn name_fit(wanted: Str, name: Str, page: Page) -> Fit {
  claim result is :no | :perhaps | :yes
  claim (result is :yes) == (name == wanted)
  claim (result is not :no) == meaning.is_same_name(name, wanted, page.may_have_quirks)

  if name == wanted { return :yes }
  if page.may_have_quirks and name.equals_no_case_ascii(wanted) { :perhaps } else { :no }
}

fn class_fit(wanted: Str, classes: [Text], page: Page) -> Fit {
  claim result is :no | :perhaps | :yes
  claim (result is :yes) == any class in classes { class == wanted }
  claim (result is not :no)
    == any class in classes { meaning.is_same_name(class, wanted, page.may_have_quirks) }

  var best: Fit = :no
  for class in classes { best = fits.either(best, name_fit(wanted, class, page)) }
  best
}

fn accepts(wanted: AttributeTest, value: Str) -> Bool {
  if not wanted.ignores_case { return compare(wanted.operator, wanted.value, value) }
  compare(wanted.operator, wanted.value.lower_ascii(), value.lower_ascii())
}

fn compare(operator: Operator, wanted: Str, value: Str) -> Bool {
  claim result == meaning.is_accepted(value, operator, wanted)

  match operator {
    :exists => true
    :equals => value == wanted
    :has_word => pages.split_words(value).has(wanted)
    :has_dash_prefix =>
      value.strip_prefix(wanted) is some(rest) and (rest.is_empty() or rest[0] == '-')
    :starts_with => not wanted.is_empty() and value.starts_with(wanted)
    :ends_with => not wanted.is_empty() and value.ends_with(wanted)
    :contains => not wanted.is_empty() and value.contains(wanted)
  }
}
