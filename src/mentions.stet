// Finds where scripts first mention some names. Each script is read once, however many names there
// are, and isn't kept.
import ./mention_meaning {
  Stretch, is_mention, is_mentioned, is_mentioned_at, is_place_of, piece_of,
}
import ./names { Name, NameKind }
import ./stylesheet
import ./trie { Node, Trie, root }

// A page's own script has the line of its element's start tag, which stands for all of its text.
pub data Script { file_name: Text, text: Text, tag_line: Int? = none }

pub data ScriptLine { file_name: Text, line: Int }

// The ways in which a stretch of a script can stand for a name.
type Form =
  | word   // No word character is on either side.
  | start  // It also ends in - or _, and a quote or $ follows.
  | tag    // It's also between quotes, or straight after <.

// `order` counts up through the scripts, and through each one's text.
type Occurrence { place: ScriptLine, order: Size, stretch: ProofOnly<Stretch> }

type Occurrences = Map<(Node, Form), Occurrence>

pub type Mentions {
  spellings: Trie,
  occurrences: Occurrences = Map(),
  pub readonly scripts: ProofOnly<List<Script>> = proof_only([]),
}
  claim every key, occurrence in @occurrences {
    @scripts.has(occurrence.stretch.script) and is_honest(occurrence, key, @spellings)
  }

  claim every stretch: Stretch {
    if @scripts.has(stretch.script) { is_recorded(stretch, @spellings, @occurrences) }
  }

spec fn is_of_form(stretch: Stretch, form: Form) -> Bool {
  mention_meaning.stands_alone(stretch) and match form {
    :word => true
    :start => mention_meaning.is_like_start(stretch)
    :tag => mention_meaning.is_like_tag(stretch)
  }
}

spec fn is_honest(occurrence: Occurrence, key: (Node, Form), spellings: Trie) -> Bool {
  spellings.node_of(piece_of(occurrence.stretch)) == key.0
    and is_of_form(occurrence.stretch, key.1)
    and is_place_of(occurrence.place, occurrence.stretch)
}

spec fn is_recorded(stretch: Stretch, spellings: Trie, occurrences: Occurrences) -> Bool {
  node = spellings.node_of(piece_of(stretch)) else return true
  every form in Form.all {
    if is_of_form(stretch, form) { occurrences.has((node, form)) }
  }
}

// Only these names can be asked about later.
pub fn Mentions.new(names: [Name]) -> Mentions {
  claim result.scripts.size == 0

  var spellings = Trie()
  for name in names {
    for spelling in spellings_of(name) { spellings.add(spelling.bytes) }
  }

  Mentions { spellings }
}

fn spellings_of(name: Name) -> List<Text> {
  own = name.text.lower_ascii()
  if name.kind is not :attribute { return [own] }
  if own == "class" { return [own, "classname", "classlist"] }

  short = own.trim_prefix("data-")
  [own, own.replace("-", ""), short, short.replace("-", "")]
}

pub fn Mentions.read(edit self, script: Script) {
  claim @scripts == old @scripts + [script]

  text = script.text.bytes.lower_ascii()
  var line = 1
  for start in 0..text.size {
    invariant line == mention_meaning.line_at(text, start)
    invariant only_adds(old @occurrences, @occurrences, @spellings, script)
    invariant every stretch: Stretch {
      if stretch.script == script and stretch.start < start {
        is_recorded(stretch, @spellings, @occurrences)
      }
    }

    if not is_word_character(text.get(start - 1)) {
      read_from(start, line, script, text, @spellings, edit @occurrences)
    }

    if stylesheet.ends_line(text, start) { line += 1 }
  }

  @scripts = proof_only(@scripts + [script])
}

spec fn only_adds(
  before: Occurrences,
  after: Occurrences,
  spellings: Trie,
  script: Script,
) -> Bool {
  (every key, _ in before { after.has(key) }) and every key, occurrence in after {
    (before.get(key) is some(earlier) and identical(earlier, occurrence))
      or (occurrence.stretch.script == script and is_honest(occurrence, key, spellings))
  }
}

// Follows the trie for as long as the text from `start` on spells the start of a name.
fn read_from(
  start: Size,
  line: Int,
  script: Script,
  text: [u8],
  spellings: Trie,
  edit occurrences: Occurrences,
) {
  proved require text == mention_meaning.text_of(script) and start < text.size
  proved require line == mention_meaning.line_at(text, start)
    and not is_word_character(text.get(start - 1))
  claim only_adds(old occurrences, occurrences, spellings, script)
  claim every stretch: Stretch {
    if stretch.script == script and stretch.start == start {
      is_recorded(stretch, spellings, occurrences)
    }
  }

  var node: Node = root
  for last in start..text.size {
    invariant spellings.node_of(text[start..last]) == node
    invariant every stretch: Stretch {
      if stretch.script == script and stretch.start == start and stretch.end <= last {
        is_recorded(stretch, spellings, occurrences)
      }
    }

    node = spellings.next(node, text[last]) else {
      // Stopping here misses nothing, since no longer stretch is in the trie either.
      prove every end in last + 1..=text.size { spellings.node_of(text[start..end]) is none } by {
        trie.dead_ends_stay_dead(spellings, text[start..end], last + 1 - start)
      }

      return
    }

    for form in Form.all {
      if has_form(form, text.get(start - 1), text[last], text.get(last + 1))
          and not occurrences.has((node, form)) {
        occurrences[(node, form)] = Occurrence {
          place: ScriptLine { file_name: script.file_name, line: script.tag_line else line },
          order: occurrences.size,
          stretch: proof_only(Stretch { script, start, end: last + 1 }),
        }
      }
    }
  }
}

fn has_form(form: Form, before: u8?, last: u8, after: u8?) -> Bool {
  not is_word_character(after) and match form {
    :word => true
    :start => last is '-' | '_' and (is_quote(after) or after == '$')
    :tag => before == '<' or (is_quote(before) and is_quote(after))
  }
}

fn is_word_character(byte: u8?) -> Bool {
  byte is some('a'..='z' | 'A'..='Z' | '0'..='9' | '-' | '_')
}

fn is_quote(byte: u8?) -> Bool { byte is some('"' | '\'' | '`') }

// Returns the earliest place that mentions any of the names.
pub fn Mentions.earliest(self, names: [Name]) -> ScriptLine? {
  // No mention is made up, and none is missed.
  claim if result is some(place) {
    any name in names { is_mentioned_at(place, name, @scripts) }
  }

  claim if result is none {
    every name in names { not is_mentioned(name, @scripts) }
  }

  var found = List<Occurrence>()
  for name in names {
    for spelling in spellings_of(name) { found.append(@occurrences_of(name, spelling.bytes)) }
  }

  found.min_by(occurrence => occurrence.order)?.place
}

spec fn stands_for(stretch: Stretch, kind: NameKind, spelling: [u8]) -> Bool {
  (piece_of(stretch) == spelling and is_of_form(stretch, if kind is :tag { :tag } else { :word }))
    or (kind is :class | :id
      and spelling.starts_with(piece_of(stretch))
      and is_of_form(stretch, :start))
}

fn Mentions.occurrences_of(self, name: Name, spelling: [u8]) -> List<Occurrence> {
  claim every occurrence in result {
    @scripts.has(occurrence.stretch.script)
      and stands_for(occurrence.stretch, name.kind, spelling)
      and is_place_of(occurrence.place, occurrence.stretch)
  }

  claim if result.is_empty() {
    every stretch: Stretch {
      not (@scripts.has(stretch.script) and stands_for(stretch, name.kind, spelling))
    }
  }

  var found = List<Occurrence>(), node: Node = root
  for done, byte in spelling {
    invariant @spellings.node_of(spelling[..done]) == node
    invariant every occurrence in found {
      @scripts.has(occurrence.stretch.script)
        and stands_for(occurrence.stretch, name.kind, spelling)
        and is_place_of(occurrence.place, occurrence.stretch)
    }

    invariant if found.is_empty() and name.kind is :class | :id {
      every stretch: Stretch {
        piece = piece_of(stretch)
        if @scripts.has(stretch.script)
            and is_of_form(stretch, :start)
            and spelling.starts_with(piece) {
          piece.size > done
        }
      }
    }

    node = @spellings.next(node, byte) else panic("the scripts were searched for this name")
    if name.kind is :class | :id and @occurrences.get((node, :start)) is some(occurrence) {
      proof trie.nodes_differ(@spellings, piece_of(occurrence.stretch), spelling[..done + 1])
      found.push(occurrence)
    }
  }

  form: Form = if name.kind is :tag { :tag } else { :word }
  if @occurrences.get((node, form)) is some(occurrence) {
    proof trie.nodes_differ(@spellings, piece_of(occurrence.stretch), spelling)
    found.push(occurrence)
  }

  found
}
