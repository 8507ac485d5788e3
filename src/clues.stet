// Guesses whether scripts could make a selector match, from its names alone.
import ./mentions { Mentions, Place, Script }
import ./names { Name, NameKind }
import ./pages { Page }
import ./script_classes { ScriptClasses }
import ./selectors { Selector }

pub data Mention { name: Text, place: Place }

pub type Clues {
  mentions: Mentions,
  on_pages: Set<Name> = Set(),  // These are in lower case.
}

// Only these selectors can be asked about later.
pub fn Clues.new(selectors: [Selector]) -> Clues {
  Clues { mentions: Mentions(selectors.flat_map(selector => names.names_in(selector))) }
}

// The order in which scripts are added decides which mention is the earliest.
pub fn Clues.add_script(edit self, script: Script) { @mentions.read(script) }

pub fn Clues.add_page(edit self, file_name: Str, page: Page) {
  for own in page.own_scripts {
    @add_script(Script { file_name, text: own.text, tag_line: own.line })
  }

  for at, element in page.elements {
    @on_pages.add(in_lower_case(:tag, element.tag))
    for name, _ in element.attributes { @on_pages.add(in_lower_case(:attribute, name)) }
    for class in page.classes[at] { @on_pages.add(in_lower_case(:class, class)) }
    if element.attributes.get("id") is some(id) { @on_pages.add(in_lower_case(:id, id)) }
  }
}

fn in_lower_case(kind: NameKind, text: Str) -> Name { Name { kind, text: text.lower_ascii() } }

// Returns the mentions in the first selector that has any, and whose names are known.
pub fn Clues.reasons_to_keep(self, selectors: [Selector], classes: ScriptClasses) -> List<Mention> {
  for selector in selectors {
    if not @knows_names_in(selector, classes) { continue }
    found = @mentions_in(selector)
    if not found.is_empty() { return found }
  }

  []
}

fn Clues.knows_names_in(self, selector: Selector, classes: ScriptClasses) -> Bool {
  match selector {
    :simple(test) => @knows(names.name_of(test) else return true, classes)
    :all_of(parts) => parts.all(part => @knows_names_in(part, classes))
    :any_of(choices) => choices.any(choice => @knows_names_in(choice, classes))
    :opposite(_) => true
    :has_relative(_, relative) => @knows_names_in(relative, classes)
  }
}

fn Clues.knows(self, name: Name, classes: ScriptClasses) -> Bool {
  @on_pages.has(in_lower_case(name.kind, name.text))
    or (name.kind is :class and classes.has(name.text))
    or @mentions.earliest([name]) is not none
}

// Names that differ only in case or kind, as in `.menu#Menu`, are given once.
fn Clues.mentions_in(self, selector: Selector) -> List<Mention> {
  mentioned = names.names_in(selector).filter(name => @mentions.earliest([name]) is not none)
  mentioned.group_by(name => name.text.lower_ascii()).map((_, alike) => Mention {
    name: alike[0].text,
    place: @mentions.earliest(alike) else panic("each of these names is mentioned"),
  })
}
