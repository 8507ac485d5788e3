// What it means for a script to mention a name, and to keep a rule. Only claims use this, and it
// calls none of the code that does the searching.
import ./listed_classes { ListedClasses }
import ./meaning
import ./mentions { Script, ScriptLine }
import ./names { Name, NameKind }
import ./pages { Element, Page }
import ./selectors { Selector, Test }

// The bytes of a script from `start` up to but not including `end`.
pub data Stretch { script: Script, start: Size, end: Size }

pub spec fn is_mentioned(name: Name, scripts: [Script]) -> Bool {
  any stretch: Stretch { scripts.has(stretch.script) and is_mention(stretch, name) }
}

pub spec fn is_mentioned_at(place: ScriptLine, name: Name, scripts: [Script]) -> Bool {
  any stretch: Stretch {
    scripts.has(stretch.script) and is_mention(stretch, name) and is_place_of(place, stretch)
  }
}

pub spec fn is_mention(stretch: Stretch, name: Name) -> Bool {
  if not stands_alone(stretch) { return false }

  (piece, own) = (piece_of(stretch), name.text.lower_ascii())
  match name.kind {
    :tag => piece == own.bytes and is_like_tag(stretch)
    :class | :id => piece == own.bytes or (own.bytes.starts_with(piece) and is_like_start(stretch))
    :attribute => piece == own.bytes
      or piece == own.replace("-", "").bytes
      or piece == own.trim_prefix("data-").bytes
      or piece == own.trim_prefix("data-").replace("-", "").bytes
      or (own == "class" and (piece == "classname".bytes or piece == "classlist".bytes))
  }
}

// Case is ignored throughout.
pub spec fn text_of(script: Script) -> [u8] { script.text.bytes.lower_ascii() }

pub spec fn piece_of(stretch: Stretch) -> [u8] {
  text_of(stretch.script).slice(stretch.start, stretch.end) else []
}

pub spec fn stands_alone(stretch: Stretch) -> Bool {
  text = text_of(stretch.script)
  stretch.start < stretch.end <= text.size
    and not has_word_character(text, stretch.start - 1)
    and not has_word_character(text, stretch.end)
}

pub spec fn is_like_start(stretch: Stretch) -> Bool {
  text = text_of(stretch.script)
  text.get(stretch.end - 1) is some('-' | '_')
    and (has_quote(text, stretch.end) or text.get(stretch.end) == '$')
}

pub spec fn is_like_tag(stretch: Stretch) -> Bool {
  text = text_of(stretch.script)
  (has_quote(text, stretch.start - 1) and has_quote(text, stretch.end))
    or text.get(stretch.start - 1) == '<'
}

spec fn has_word_character(text: [u8], at: Int) -> Bool {
  text.get(at) is some(byte) and (byte.is_letter() or byte.is_digit() or byte is '-' | '_')
}

spec fn has_quote(text: [u8], at: Int) -> Bool { text.get(at) is some('"' | '\'' | '`') }

pub spec fn is_place_of(place: ScriptLine, stretch: Stretch) -> Bool {
  script = stretch.script
  place.file_name == script.file_name
    and place.line == (script.tag_line else line_at(text_of(script), stretch.start))
}

// A line feed, a carriage return or the pair ends a line.
pub spec fn line_at(text: [u8], at: Int) -> Int {
  if at <= 0 { return 1 }
  byte = text.get(at - 1)
  is_end = byte == '\r' or (byte == '\n' and text.get(at - 2) != '\r')
  line_at(text, at - 1) + if is_end { 1 } else { 0 }
}

// A selector keeps its rule if it has a mentioned name, and its names are known.
pub spec fn keeps_its_rule(
  selector: Selector,
  scripts: [Script],
  pages: [Page],
  listed: ListedClasses,
) -> Bool {
  (any name: Name { has_name(selector, name) and is_mentioned(name, scripts) })
    and are_names_known(selector, scripts, pages, listed)
}

pub spec fn has_name(selector: Selector, name: Name) -> Bool {
  match selector {
    :simple(test) => is_name_in(test, name)
    :all_of(parts) | :any_of(parts) => any part in parts { has_name(part, name) }
    :opposite(inner) | :has_relative(_, inner) => has_name(inner, name)
  }
}

pub spec fn is_name_in(test: Test, name: Name) -> Bool {
  match name.kind {
    :tag => test == :tag(name.text)
    :class => test == :class(name.text)
    :id => test == :id(name.text)
    :attribute => test is :attribute(wanted) and wanted.name == name.text
  }
}

pub spec fn are_names_known(
  selector: Selector,
  scripts: [Script],
  pages: [Page],
  listed: ListedClasses,
) -> Bool {
  match selector {
    :simple(test) => every name: Name {
      if is_name_in(test, name) {
        is_mentioned(name, scripts)
          or (name.kind is :class and listed.has(name.text))
          or (name.kind is :attribute and name.text == "open")
          or any page in pages { is_on_page(name.kind, name.text.lower_ascii(), page) }
      }
    }
    :all_of(parts) => every part in parts { are_names_known(part, scripts, pages, listed) }
    :any_of(choices) => any choice in choices { are_names_known(choice, scripts, pages, listed) }
    :opposite(_) => true
    :has_relative(_, relative) => are_names_known(relative, scripts, pages, listed)
  }
}

pub spec fn is_on_page(kind: NameKind, lower: Str, page: Page) -> Bool {
  any element in page.elements { is_on_element(kind, lower, element) }
}

pub spec fn is_on_element(kind: NameKind, lower: Str, element: Element) -> Bool {
  match kind {
    :tag => element.tag.lower_ascii() == lower
    :class => any class in meaning.classes_of(element) { class.lower_ascii() == lower }
    :id => element.attributes.get("id") is some(id) and id.lower_ascii() == lower
    :attribute => any attribute, _ in element.attributes { attribute.lower_ascii() == lower }
  }
}

// The place mentions a name that the selector has, and that's shown as `shown` in some case.
pub spec fn is_honest_mention(
  shown: Str,
  place: ScriptLine,
  selector: Selector,
  scripts: [Script],
) -> Bool {
  any name: Name {
    has_name(selector, name)
      and name.text.lower_ascii() == shown.lower_ascii()
      and is_mentioned_at(place, name, scripts)
  }
}
