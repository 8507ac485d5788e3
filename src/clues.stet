// Guesses whether scripts could make a selector match, from its names alone.
import ./listed_classes { ListedClasses }
import ./mention_meaning {
  are_names_known, has_name, is_honest_mention, is_mentioned, is_on_page, keeps_its_rule,
}
import ./mentions { Mentions, Script, ScriptLine }
import ./names { Name, in_lower_case }
import ./pages { Page }
import ./selectors { Selector }

pub data Mention { name: Text, place: ScriptLine }

pub type Clues {
  mentions: Mentions,
  on_pages: Set<Name> = Set(),  // These are in lower case.
  pub readonly pages: ProofOnly<List<Page>> = proof_only([]),
}
  claim every page in @pages {
    every name: Name {
      if is_on_page(name.kind, name.text, page) { @on_pages.has(name) }
    }
  }

pub spec fn Clues.scripts(self) -> [Script] { @mentions.scripts }

// Only these selectors can be asked about later.
pub fn Clues.new(selectors: [Selector]) -> Clues {
  claim result.scripts().size == 0 and result.pages.size == 0

  Clues { mentions: Mentions(selectors.flat_map(selector => names.names_in(selector))) }
}

// The order in which scripts are added decides which mention is the earliest.
pub fn Clues.add_script(edit self, script: Script) {
  claim @scripts() == old @scripts() + [script] and identical(@pages, old @pages)

  @mentions.read(script)
}

pub spec fn own_scripts_of(file_name: Str, page: Page) -> [Script] {
  page.own_scripts.map(own => Script { file_name, text: own.text, tag_line: own.line })
}

pub fn Clues.add_page(edit self, file_name: Str, page: Page) {
  claim @scripts() == old @scripts() + own_scripts_of(file_name, page)
  claim identical(@pages, old @pages + [page])

  for own in page.own_scripts {
    @add_script(Script { file_name, text: own.text, tag_line: own.line })
  }

  @on_pages.add_all(page.names)
  @pages = proof_only(@pages + [page])
}

// Returns the mentions in the first selector that has any, and whose names are known.
pub fn Clues.reasons_to_keep(self, selectors: [Selector], listed: ListedClasses) -> List<Mention> {
  claim if result.is_empty() {
    every selector in selectors { not keeps_its_rule(selector, @scripts(), @pages, listed) }
  }

  claim every mention in result {
    any selector in selectors {
      is_honest_mention(mention.name, mention.place, selector, @scripts())
    }
  }

  for selector in selectors {
    if not @knows_names_in(selector, listed) { continue }
    found = @mentions_in(selector)
    if not found.is_empty() { return found }
  }

  []
}

fn Clues.knows_names_in(self, selector: Selector, listed: ListedClasses) -> Bool {
  claim if are_names_known(selector, @scripts(), @pages, listed) { result }

  match selector {
    :simple(test) => @knows(names.name_of(test) else return true, listed)
    :all_of(parts) => parts.all(part => @knows_names_in(part, listed))
    :any_of(choices) => choices.any(choice => @knows_names_in(choice, listed))
    :opposite(_) => true
    :has_relative(_, relative) => @knows_names_in(relative, listed)
  }
}

fn Clues.knows(self, name: Name, listed: ListedClasses) -> Bool {
  @on_pages.has(in_lower_case(name.kind, name.text))
    or (name.kind is :class and listed.has(name.text))
    or (name.kind is :attribute and name.text == "open")  // A visitor can set this with no script.
    or @mentions.earliest([name]) is not none
}

// Names that differ only in case or kind, as in `.menu#Menu`, are given once.
fn Clues.mentions_in(self, selector: Selector) -> List<Mention> {
  claim every mention in result {
    is_honest_mention(mention.name, mention.place, selector, @scripts())
  }

  claim if result.is_empty() {
    every name: Name {
      not (has_name(selector, name) and is_mentioned(name, @scripts()))
    }
  }

  mentioned = names.names_in(selector).filter(name => @mentions.earliest([name]) is not none)
  mentioned.group_by(name => name.text.lower_ascii()).map((_, alike) => Mention {
    name: alike[0].text,
    place: @mentions.earliest(alike) else panic("each of these names is mentioned"),
  })
}
