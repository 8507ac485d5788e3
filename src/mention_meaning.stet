// What it means for a script to mention a name. Only claims use this, and it calls none of the code
// that does the searching.
import ./mentions { Place, Script }
import ./names { Name }

// The bytes of a script from `start` up to but not including `end`.
pub data Stretch { script: Script, start: Size, end: Size }

pub spec fn is_mentioned(name: Name, scripts: [Script]) -> Bool {
  any stretch: Stretch { scripts.has(stretch.script) and is_mention(stretch, name) }
}

pub spec fn is_mentioned_at(place: Place, name: Name, scripts: [Script]) -> Bool {
  any stretch: Stretch {
    scripts.has(stretch.script) and is_mention(stretch, name) and is_place_of(place, stretch)
  }
}

pub spec fn is_mention(stretch: Stretch, name: Name) -> Bool {
  if not stands_alone(stretch) { return false }

  (piece, own) = (piece_of(stretch), name.text.lower_ascii())
  match name.kind {
    :tag => piece == own.bytes and is_like_tag(stretch)
    :class | :id => piece == own.bytes or (own.bytes.starts_with(piece) and is_like_start(stretch))
    :attribute => piece == own.bytes
      or piece == own.replace("-", "").bytes
      or piece == own.trim_prefix("data-").bytes
      or piece == own.trim_prefix("data-").replace("-", "").bytes
      or (own == "class" and (piece == "classname".bytes or piece == "classlist".bytes))
  }
}

// Case is ignored throughout.
pub spec fn text_of(script: Script) -> [u8] { script.text.bytes.lower_ascii() }

pub spec fn piece_of(stretch: Stretch) -> [u8] {
  text_of(stretch.script).slice(stretch.start, stretch.end) else []
}

pub spec fn stands_alone(stretch: Stretch) -> Bool {
  text = text_of(stretch.script)
  stretch.start < stretch.end <= text.size
    and not has_word_character(text, stretch.start - 1)
    and not has_word_character(text, stretch.end)
}

pub spec fn is_like_start(stretch: Stretch) -> Bool {
  text = text_of(stretch.script)
  text.get(stretch.end - 1) is some('-' | '_')
    and (has_quote(text, stretch.end) or text.get(stretch.end) == '$')
}

pub spec fn is_like_tag(stretch: Stretch) -> Bool {
  text = text_of(stretch.script)
  (has_quote(text, stretch.start - 1) and has_quote(text, stretch.end))
    or text.get(stretch.start - 1) == '<'
}

spec fn has_word_character(text: [u8], at: Int) -> Bool {
  text.get(at) is some(byte) and (byte.is_letter() or byte.is_digit() or byte is '-' | '_')
}

spec fn has_quote(text: [u8], at: Int) -> Bool { text.get(at) is some('"' | '\'' | '`') }

pub spec fn is_place_of(place: Place, stretch: Stretch) -> Bool {
  script = stretch.script
  place.file_name == script.file_name
    and place.line == (script.tag_line else line_at(text_of(script), stretch.start))
}

// A line feed, a carriage return or the pair ends a line.
pub spec fn line_at(text: [u8], at: Int) -> Int {
  if at <= 0 { return 1 }
  byte = text.get(at - 1)
  is_end = byte == '\r' or (byte == '\n' and text.get(at - 2) != '\r')
  line_at(text, at - 1) + if is_end { 1 } else { 0 }
}
