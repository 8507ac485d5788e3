// The classes that scripts may add to any element, or take from it.
import ./pages

// Names are compared in lower case, as they are on a page in quirks mode.
pub type ScriptClasses { names: Set<Text> = Set() }

pub fn ScriptClasses.new() -> ScriptClasses { ScriptClasses {} }

// Adds names that have spaces or commas between them, and perhaps a dot in front. A class can have
// a comma or a dot of its own, so each word also counts as it's written.
pub fn ScriptClasses.add_list(edit self, list: Str) {
  for word in pages.split_words(list.trim_prefix("\u{feff}").lower_ascii()) {
    @names.add(word)
    for name in word.split(',') {
      if not name.is_empty() { @names.add(name.trim_prefix(".")) }
    }
  }
}

pub fn ScriptClasses.is_empty(self) -> Bool { @names.is_empty() }
pub fn ScriptClasses.has(self, name: Str) -> Bool { @names.has(name.lower_ascii()) }

pub fn ScriptClasses.any_contains(self, part: Str) -> Bool {
  lower = part.lower_ascii()
  @names.any(name => name.contains(lower))
}
