// A page's elements, in the order of their start tags.
import ./html_events { Place }
import ./meaning { can_be_edited }
import ./names { Name, NameKind, in_lower_case }
import ./selectors { Counting }

// `parent` and `previous_sibling` are positions in the page's list. An element whose start tag was
// left out, as a tbody's often is, has no place.
pub data Element {
  tag: Text,
  attributes: Map<Text, Text>,
  place: Place?,
  parent: Size?,
  previous_sibling: Size?,
  content: Content = :nothing,
  is_in_template: Bool = false,  // A template's content isn't in the page until a script copies it.
  may_keep_case: Bool = false,  // Selectors ignore less case in SVG, MathML and XHTML.
  has_unsure_attributes: Bool = false,  // They were merged from tags that a browser may not see.
}

fn Element.links_before(self, at: Int) -> Bool {
  (@parent else -1) < at and (@previous_sibling else -1) < at
}

pub type Content = nothing | spaces | something

// A reason to think that a browser may arrange the page's elements in another way.
pub table Oddity | message: Str {
  misnested      | "tags are misnested or left open"
  misplaced      | "something is where HTML doesn't allow it"
  too_deep       | "elements are nested too deeply"
  ambiguous      | "this may be read as text or as markup"
  shadow_root    | "a browser turns this template into a shadow root"
  xml            | "XHTML can be read as XML or as HTML"
}

pub data Doubt { oddity: Oddity, place: Place }

// A script element's text, or an attribute such as onclick, with the line of its start tag.
pub data OwnScript { text: Text, line: Int }

pub type Page {
  pub readonly elements: List<Element>,
  // In quirks mode, a browser ignores the case of classes and ids.
  pub readonly may_have_quirks: Bool,
  pub readonly doubt: Doubt?,
  pub readonly has_template: Bool,
  pub readonly classes: List<List<Text>>,     // Each element's classes.
  pub readonly own_scripts: List<OwnScript>,  // There are none unless they were asked for.
  pub readonly editable: List<Bool>,          // Whether a visitor can fill or empty each element.
  pub readonly names: Set<Name>,              // The elements' names, in lower case.
  ranks: List<Ranks>,
} where every at, element in elements { element.links_before(at) }
  claim @classes.size == @elements.size and @ranks.size == @elements.size

  // What's worked out in advance, to save time, agrees with the elements.
  claim @has_template == any element in @elements { element.is_in_template }
  claim every at, element in @elements {
    @classes[at] == split_words(element.attributes.get("class") else "")
      and has_names_of(@names, element, @classes[at])
  }

  claim every at, ranks in @ranks { are_ranks_of(ranks, @elements, at) }
  claim @editable.size == @elements.size
  claim every at, is_editable in @editable { is_editable == can_be_edited(@elements, at) }

pub fn Page.new(
  take elements: List<Element>,
  may_have_quirks: Bool,
  doubt: Doubt?,
  take own_scripts: List<OwnScript>,
) -> Page {
  claim identical(result.elements, old elements)
  claim result.may_have_quirks == may_have_quirks and result.doubt == doubt

  classes = elements.map(element => split_words(element.attributes.get("class") else ""))
  var names = Set<Name>()
  for at, element in elements { add_names(edit names, element, classes[at]) }

  has_template = elements.any(element => element.is_in_template)
  Page {
    editable: find_editable(elements),
    ranks: rank_all(elements),
    elements,
    may_have_quirks,
    doubt,
    has_template,
    classes,
    own_scripts,
    names,
  }
}

spec fn has_names_of(found: Set<Name>, element: Element, classes: [Text]) -> Bool {
  holds_name(found, :tag, element.tag)
    and (every name, _ in element.attributes { holds_name(found, :attribute, name) })
    and (every class in classes { holds_name(found, :class, class) })
    and (if element.attributes.get("id") is some(id) { holds_name(found, :id, id) } else { true })
}

spec fn holds_name(found: Set<Name>, kind: NameKind, text: Str) -> Bool {
  found.has(Name { kind, text: text.lower_ascii() })
}

fn add_names(edit found: Set<Name>, element: Element, classes: [Text]) {
  claim has_names_of(found, element, classes)
  claim every name: Name {
    if (old found).has(name) { found.has(name) }
  }

  found.add(in_lower_case(:tag, element.tag))
  for name, _ in element.attributes { found.add(in_lower_case(:attribute, name)) }
  for class in classes { found.add(in_lower_case(:class, class)) }
  if element.attributes.get("id") is some(id) { found.add(in_lower_case(:id, id)) }

  // Without these steps, the proof takes a long search.
  prove holds_name(found, :tag, element.tag)
  prove every name, _ in element.attributes { holds_name(found, :attribute, name) }
}

fn find_editable(elements: [Element]) -> List<Bool> {
  claim result.size == elements.size
  claim every at, is_editable in result { is_editable == can_be_edited(elements, at) }

  var editable = List<Bool>()
  for element in elements {
    is_editor = element.attributes.get("contenteditable") is some(value)
      and not value.equals_no_case_ascii("false")
    editable.push(is_editor or (element.parent is some(parent) and editable[parent]))
  }

  editable
}

// Where an element comes among its siblings, counting from 1.
type Ranks { from_start: Size, from_end: Size, of_type_from_start: Size, of_type_from_end: Size }

// What siblings have in common. The root and the top of a template both lack a parent.
type Family { parent: Size?, is_in_template: Bool }

fn Element.family(self) -> Family { Family { parent: @parent, is_in_template: @is_in_template } }

// An element's rank, found by counting its siblings.
pub spec fn counted_rank(elements: [Element], at: Int, counting: Counting) -> Int {
  element = elements.get(at) else return 0
  family = Family { parent: element.parent, is_in_template: element.is_in_template }
  match counting {
    :from_start => count_in(elements[..at], family) + 1
    :from_end => count_in(elements[at + 1..], family) + 1
    :of_type_from_start => count_alike(elements[..at], family, element.tag) + 1
    :of_type_from_end => count_alike(elements[at + 1..], family, element.tag) + 1
  }
}

spec fn is_in(element: Element, family: Family) -> Bool {
  element.parent == family.parent and element.is_in_template == family.is_in_template
}

spec fn count_in(elements: [Element], family: Family) -> Int {
  elements.count(element => is_in(element, family))
}

spec fn count_alike(elements: [Element], family: Family, tag: Str) -> Int {
  elements.count(element => is_in(element, family) and element.tag == tag)
}

spec fn are_ranks_of(ranks: Ranks, elements: [Element], at: Int) -> Bool {
  ranks.from_start == counted_rank(elements, at, :from_start)
    and ranks.from_end == counted_rank(elements, at, :from_end)
    and ranks.of_type_from_start == counted_rank(elements, at, :of_type_from_start)
    and ranks.of_type_from_end == counted_rank(elements, at, :of_type_from_end)
}

fn rank_all(elements: [Element]) -> List<Ranks> {
  claim result.size == elements.size
  claim every at, ranks in result { are_ranks_of(ranks, elements, at) }

  var siblings = Map<Family, Int>(), alike = Map<(Family, Text), Int>()
  var counts_so_far = List<(Int, Int)>()
  for done, element in elements {
    invariant every family: Family {
      (siblings.get(family) else 0) == count_in(elements[..done], family)
    }

    invariant every key: (Family, Text) {
      (alike.get(key) else 0) == count_alike(elements[..done], key.0, key.1)
    }

    invariant counts_so_far.size == done
    invariant every at, counts in counts_so_far {
      counts.0 == counted_rank(elements, at, :from_start)
        and counts.1 == counted_rank(elements, at, :of_type_from_start)
    }

    siblings.increment(element.family())
    alike.increment((element.family(), element.tag))
    counts_so_far.push((siblings[element.family()], alike[(element.family(), element.tag)]))
  }

  List.filled_by(elements.size, at => {
    element = elements[at]
    (from_start, of_type_from_start) = counts_so_far[at]
    Ranks {
      from_start,
      from_end: siblings[element.family()] - from_start + 1,
      of_type_from_start,
      of_type_from_end: alike[(element.family(), element.tag)] - of_type_from_start + 1,
    }
  })
}

pub fn Page.rank(self, at: Size, counting: Counting) -> Size {
  claim result == counted_rank(@elements, at, counting)

  ranks = @ranks[at]
  match counting {
    :from_start => ranks.from_start
    :from_end => ranks.from_end
    :of_type_from_start => ranks.of_type_from_start
    :of_type_from_end => ranks.of_type_from_end
  }
}

// Whether any element has this tag, attribute, class or id, in any case.
pub fn Page.has_name(self, kind: NameKind, text: Str) -> Bool {
  @names.has(in_lower_case(kind, text))
}

// Whether the elements could be arranged otherwise, by a browser's repair or a template's use.
pub fn Page.is_loose(self) -> Bool { @doubt is not none or @has_template }

pub fn split_words(text: Str) -> List<Text> {
  text.split_in(ascii_set(" \t\n\r\x0c")).filter(word => not word.is_empty()).map(word => copy word)
}
