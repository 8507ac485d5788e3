// Tries one simple selector, such as `.menu` or `[href^=http]`, on one element.
import ./fits { Fit }
import ./pages { Element, Page }
import ./selectors { AttributeTest, Operator, Test }

// A quick way to tell that no element of the page can pass. Most tests end here, on most pages.
pub fn is_hopeless(test: Test, page: Page) -> Bool {
  match test {
    :tag(name) | :id(name) | :class(name) => not page.mentions(name)
    :attribute(wanted) => wanted.name != "open" and not page.mentions(wanted.name)
    :root | :empty | :position(_) | :state => false
  }
}

pub fn fit(test: Test, page: Page, at: Size) -> Fit {
  element = page.elements[at]
  match test {
    :tag(name) => Fit.of(element.tag == name)
    :id(name) => if element.attributes.get("id") is some(id) {
      name_fit(name, id, page)
    } else {
      :no
    }
    :class(name) => class_fit(name, page, at)
    :attribute(wanted) => attribute_fit(wanted, element)
    :root => Fit.of(at == 0)
    :empty => match element.content {
      :nothing => structural_fit(true, page)
      :spaces => :perhaps  // The standard allows spaces, and browsers don't yet.
      :something => structural_fit(false, page)
    }
    :position(position) => structural_fit(position.includes(page.rank(at, position.counting)), page)
    :state => :perhaps
  }
}

fn structural_fit(is_match: Bool, page: Page) -> Fit {
  if not page.is_loose() { Fit.of(is_match) } else if is_match { :for_now } else { :if_rearranged }
}

fn attribute_fit(wanted: AttributeTest, element: Element) -> Fit {
  is_match = element.attributes.get(wanted.name) is some(value) and accepts(wanted, value)

  // A visitor can open and close these without any script.
  can_change = wanted.name == "open" and element.tag is "details" | "dialog"
  if not can_change { Fit.of(is_match) } else if is_match { :for_now } else { :later }
}

fn name_fit(wanted: Str, name: Str, page: Page) -> Fit {
  if name == wanted { return :yes }
  if page.may_have_quirks and name.equals_no_case_ascii(wanted) { :perhaps } else { :no }
}

fn class_fit(wanted: Str, page: Page, at: Size) -> Fit {
  var best: Fit = :no
  for class in page.classes[at] { best = fits.either(best, name_fit(wanted, class, page)) }
  best
}

fn accepts(wanted: AttributeTest, value: Str) -> Bool {
  if not wanted.ignores_case { return compare(wanted.operator, wanted.value, value) }
  compare(wanted.operator, wanted.value.lower_ascii(), value.lower_ascii())
}

fn compare(operator: Operator, wanted: Str, value: Str) -> Bool {
  match operator {
    :exists => true
    :equals => value == wanted
    :has_word => pages.split_words(value).has(wanted)
    :has_dash_prefix =>
      value.strip_prefix(wanted) is some(rest) and (rest.is_empty() or rest[0] == '-')
    :starts_with => not wanted.is_empty() and value.starts_with(wanted)
    :ends_with => not wanted.is_empty() and value.ends_with(wanted)
    :contains => not wanted.is_empty() and value.contains(wanted)
  }
}
