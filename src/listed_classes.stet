// The classes that scripts may add to any element, or take from it.
import ./pages

// Names are compared in lower case, as they are on a page in quirks mode.
pub type ListedClasses { names: Set<Text> = Set() }

// No class is likely to have this name, so the rules that it was meant to save would be lost.
pub data UnusableName { name: Text }

pub fn ListedClasses.new() -> ListedClasses { ListedClasses {} }

// Adds names that have spaces or commas between them, and perhaps a dot in front. A class can have
// a comma or a dot of its own, so each word also counts as it's written.
pub fn ListedClasses.add_list(edit self, list: Str) {
  for word in pages.split_words(list.trim_prefix("\u{feff}")) {
    @names.add(word.lower_ascii())
    for name in split_outside_brackets(word) {
      if is_in_other_notation(name) { fail UnusableName { name } }
      if not name.is_empty() { @names.add(name.trim_prefix(".").lower_ascii()) }
    }
  }
}

// Whether the name seems to have been copied from a selector, or from a program's list of strings.
fn is_in_other_notation(name: Str) -> Bool {
  name.has('\\')
    or name.trim_prefix("[").get(0) is some('"' | '\'')
    or (name.strip_prefix(".") is some(rest) and rest.has('.'))
}

// The comma in a class such as `grid-[1fr,2fr]` doesn't end it.
fn split_outside_brackets(word: Str) -> List<Str> {
  var names = List<Str>(), start = 0, depth = 0
  for at, byte in word.bytes {
    match byte {
      '[' => depth += 1
      ']' if depth > 0 => depth -= 1
      ',' if depth == 0 => {
        names.push(word[start..at])
        start = at + 1
      }
      else => {}
    }
  }

  // A bracket that's never closed protects no comma.
  names + if depth == 0 { [word[start..]] } else { word[start..].split(',').list() }
}

pub fn ListedClasses.is_empty(self) -> Bool { @names.is_empty() }
pub fn ListedClasses.has(self, name: Str) -> Bool { @names.has(name.lower_ascii()) }

pub fn ListedClasses.any_contains(self, part: Str) -> Bool {
  lower = part.lower_ascii()
  @names.any(name => name.contains(lower))
}
