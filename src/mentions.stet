// Finds where scripts first mention some names. Each script is read once, however many names there
// are, and isn't kept.
import ./names { Name }
import ./stylesheet
import ./trie { Node, Trie, root }

// A page's own script has the line of its element's start tag, which stands for all of its text.
pub data Script { file_name: Text, text: Text, tag_line: Int? = none }

pub data Place { file_name: Text, line: Int }

// The ways in which a stretch of a script can stand for a name.
type Form =
  | word   // No word character is on either side.
  | start  // It also ends in - or _, and a quote or $ follows.
  | tag    // It's also between quotes, or straight after <.

// `order` counts up through the scripts, and through each one's text.
type Sighting { place: Place, order: Size }

pub type Mentions { spellings: Trie, sightings: Map<(Node, Form), Sighting> = Map() }

// Only these names can be asked about later.
pub fn Mentions.new(names: [Name]) -> Mentions {
  var spellings = Trie()
  for name in names {
    for spelling in spellings_of(name) { spellings.add(spelling.bytes) }
  }

  Mentions { spellings }
}

fn spellings_of(name: Name) -> List<Text> {
  own = name.text.lower_ascii()
  if name.kind is not :attribute { return [own] }
  if own == "class" { return [own, "classname", "classlist"] }

  short = own.trim_prefix("data-")
  [own, own.replace("-", ""), short, short.replace("-", "")]
}

pub fn Mentions.read(edit self, script: Script) {
  text = script.text.bytes.lower_ascii()
  var line = 1
  for start in 0..text.size {
    if not is_word_character(text.get(start - 1)) {
      @read_from(text, start, script.file_name, script.tag_line else line)
    }

    if stylesheet.ends_line(text, start) { line += 1 }
  }
}

// Follows the trie for as long as the text from `start` on spells the start of a name.
fn Mentions.read_from(edit self, text: [u8], start: Size, file_name: Str, line: Int) {
  var node: Node = root
  for last in start..text.size {
    node = @spellings.next(node, text[last]) else return
    for form in Form.all {
      if has_form(form, text.get(start - 1), text[last], text.get(last + 1))
          and not @sightings.has((node, form)) {
        @sightings[(node, form)] = Sighting {
          place: Place { file_name, line },
          order: @sightings.size,
        }
      }
    }
  }
}

fn has_form(form: Form, before: u8?, last: u8, after: u8?) -> Bool {
  not is_word_character(after) and match form {
    :word => true
    :start => last is '-' | '_' and (is_quote(after) or after == '$')
    :tag => before == '<' or (is_quote(before) and is_quote(after))
  }
}

fn is_word_character(byte: u8?) -> Bool { byte is some('a'..='z' | '0'..='9' | '-' | '_') }
fn is_quote(byte: u8?) -> Bool { byte is some('"' | '\'' | '`') }

// Returns the earliest place that mentions any of the names.
pub fn Mentions.earliest(self, names: [Name]) -> Place? {
  var found = List<Sighting>()
  for name in names {
    for spelling in spellings_of(name) { found.append(@sightings_of(name, spelling.bytes)) }
  }

  found.min_by(sighting => sighting.order)?.place
}

fn Mentions.sightings_of(self, name: Name, spelling: [u8]) -> List<Sighting> {
  var found = List<Sighting>(), node: Node = root
  for byte in spelling {
    node = @spellings.next(node, byte) else panic("the scripts were searched for this name")
    if name.kind is :class | :id and @sightings.get((node, :start)) is some(sighting) {
      found.push(sighting)
    }
  }

  form: Form = if name.kind is :tag { :tag } else { :word }
  if @sightings.get((node, form)) is some(sighting) { found.push(sighting) }
  found
}
