import random { Rng }
import ./helpers { pick }
import ./names { NameKind }

fn earliest_in(scripts: [Script], name: Name) -> ScriptLine? {
  var mentions = Mentions([name])
  for script in scripts { mentions.read(script) }
  mentions.earliest([name])
}

fn line_of(kind: NameKind, name: Str, text: Str) -> Int? {
  earliest_in([Script { file_name: "a.js", text }], Name { kind, text: name })?.line
}

fn is_in(kind: NameKind, name: Str, text: Str) -> Bool { line_of(kind, name, text) is not none }

test "a class, an id or an attribute is mentioned with no word character on either side" {
  kind = each(NameKind.class, NameKind.id, NameKind.attribute)
  for text in ["hit", "a.HIT()", "// hit", "$hit$", "éhité", "hits hit"] {
    expect is_in(kind, "Hit", text)
  }

  for text in ["", "hi", "hits", "Ahit", "hit2", "-hit", "hit-", "_hit", "h it"] {
    expect not is_in(kind, "Hit", text)
  }
}

test "a name can hold any characters" {
  name = each("md:flex", "w-1/2", "[&>p]:a", "a b", "日本語", "!", "a\nb")
  expect is_in(:class, name, "{name}x '{name}'") and not is_in(:class, name, "x{name} {name}x")
  expect not is_in(:class, "é", "É")
}

test "a class or an id is mentioned by a start of it, before a quote or a dollar" {
  kind = each(NameKind.class, NameKind.id)
  for text in [`"a-" + x`, `'A-b_' + x`, "`a-b__$\{x}`", "`x a-`", `"a-b__c"`] {
    expect is_in(kind, "a-b__c", text)
  }

  for text in [`"a"`, `"a-b"`, `"a- "`, "a-", `"xa-"`, `"b__"`, `"a-b__c-"`] {
    expect not is_in(kind, "a-b__c", text)
  }

  expect not is_in(each(NameKind.tag, NameKind.attribute), "a-b", `"a-" + x`)
}

test "an attribute also counts without data- and without dashes" {
  for text in [
    "data-color-scheme", "dataset.colorScheme", "data('color-scheme')", "dataColorScheme",
  ] {
    expect is_in(:attribute, "data-color-scheme", text)
  }

  expect not is_in(:attribute, "data-color-scheme", "data color scheme data-colorscheme")
  expect not is_in(:attribute, "data-data-a", "a") and not is_in(:attribute, "a-data-b", "a-b ab")
  expect not is_in(:attribute, each("data-", "--"), "a + '' ")
  expect not is_in(each(NameKind.class, NameKind.id, NameKind.tag), "data-a-b", "'ab' 'a-b'")
}

test "className and classList mention only the attribute class" {
  text = each("a.className", "a.classList.add()")
  expect is_in(:attribute, "class", text)
  expect not is_in(:attribute, "data-class", text) and not is_in(:class, "class", text)
}

test "a tag is mentioned alone between quotes, or straight after <" {
  for text in [`"kbd"`, "'KBD'", "`kbd`", `"kbd'`, "<kbd", "a<kbd>", "<kbd/>"] {
    expect is_in(:tag, "kbd", text)
  }

  for text in ["kbd", "'kbd", "kbd'", "'kbd '", "'p kbd'", "</kbd>", "< kbd", "<kbd-x", "'kbd$"] {
    expect not is_in(:tag, "kbd", text)
  }
}

test "the earliest mention is shown, in any spelling" {
  expect line_of(:class, "a-b", "\r\r\n\n'a-'\na-b") == 4
  expect line_of(:class, "a-b", "\x0c\u{2028}a-b\n'a-'") == 1
  expect line_of(:attribute, "data-a", "\na\ndata-a\na") == 2

  scripts = [
    Script { file_name: "z.html", text: "\n\n'a-'", tag_line: 7 },
    Script { file_name: "a.js", text: "a-b" },
  ]
  expect earliest_in(scripts, Name { kind: :id, text: "a-b" })
    == ScriptLine { file_name: "z.html", line: 7 }
}

test "a mention doesn't run from one script into the next" {
  scripts = ["'a-", "'b", "<", "p"].map(text => Script { file_name: "a.js", text })
  expect earliest_in(scripts, Name { kind: :class, text: "a-b" }) is none
  expect earliest_in(scripts, Name { kind: :tag, text: "p" }) is none
}

// The rest is a slow model, written from README.md's table of mentions. It tries each name at each
// place.
fn is_word_at(text: [u8], at: Int) -> Bool {
  text.get(at) is some(byte) and (byte.is_letter() or byte.is_digit() or "-_".has(byte))
}

fn is_one_of(choices: Str, text: [u8], at: Int) -> Bool {
  text.get(at) is some(byte) and choices.has(byte)
}

fn holds(text: [u8], at: Size, part: [u8]) -> Bool {
  not part.is_empty() and text[at..].first_items(part.size).equals_no_case_ascii(part)
}

fn holds_word(text: [u8], at: Size, word: Str) -> Bool {
  holds(text, at, word) and not is_word_at(text, at - 1) and not is_word_at(text, at + word.size)
}

fn model_mentions(text: [u8], at: Size, name: Name) -> Bool {
  own = name.text.lower_ascii()
  match name.kind {
    :class | :id => holds_word(text, at, own) or any size in 1..=own.size {
      is_one_of("-_", own, size - 1)
        and holds(text, at, own.bytes[..size])
        and not is_word_at(text, at - 1)
        and is_one_of("\"'`$", text, at + size)
    }
    :attribute => (own == "class"
        and ["className", "classList"].any(word => holds_word(text, at, word)))
      or [own[..], own.strip_prefix("data-") else own].any(
        word => holds_word(text, at, word) or holds_word(text, at, word.split('-').list().join(""))
      )
    :tag => holds(text, at, own)
      and ((is_one_of("\"'`", text, at - 1) and is_one_of("\"'`", text, at + own.size))
        or (is_one_of("<", text, at - 1) and not is_word_at(text, at + own.size)))
  }
}

fn model_earliest(scripts: [Script], names: [Name]) -> ScriptLine? {
  for script in scripts {
    for at in 0..script.text.size {
      if not names.any(name => model_mentions(script.text, at, name)) { continue }
      before = script.text.bytes[..at].replace("\r\n", "\n")
      line = script.tag_line else (1 + before.count(byte => byte is '\r' | '\n'))
      return ScriptLine { file_name: script.file_name, line }
    }
  }

  none
}

fn random_text(edit rng: Rng, parts: [Str], count: Size) -> Text {
  List.filled_by(count, _ => pick(edit rng, parts)).join("")
}

test "many names are found together just where the model finds each" (seed: u32) {
  var rng = random.new(seed)
  in_names = ["a", "A", "b", "a-", "-", "_", "data-", "class", ":", "é", "'", "1"]
  between = ["\"", "'", "`", "$", "<", " ", "\n", "\r", "\r\n", "className", "ClassList"]
  names = List.filled_by(20, _ => Name {
    kind: NameKind.all[rng.below(4)],
    text: random_text(edit rng, in_names, 1 + rng.below(3)),
  })

  scripts = List.filled_by(3, at => Script {
    file_name: "{at}",
    text: random_text(edit rng, in_names[..] + between[..], rng.below(100)),
    tag_line: if rng.below(4) == 0 { 99 } else { none },
  })

  var mentions = Mentions(names)
  for script in scripts { mentions.read(script) }
  for size in [1, 2] {
    for asked in names.chunks(size) {
      expect mentions.earliest(asked) == model_earliest(scripts, asked)
    }
  }
}
