// The tags, classes, ids and attributes that a selector names.
import ./mention_meaning { has_name }
import ./selectors { Selector, Test }

pub type NameKind = tag | class | id | attribute

pub data Name { kind: NameKind, text: Text }

pub fn in_lower_case(kind: NameKind, text: Str) -> Name { Name { kind, text: text.lower_ascii() } }

pub fn name_of(test: Test) -> Name? {
  match test {
    :tag(text) => Name { kind: :tag, text }
    :class(text) => Name { kind: :class, text }
    :id(text) => Name { kind: :id, text }
    :attribute(wanted) => Name { kind: :attribute, text: wanted.name }
    :root | :empty | :position(_) | :ignores_case | :state(_) => none
  }
}

// Returns the names in the order in which they were written.
pub fn names_in(selector: Selector) -> List<Name> {
  claim every name: Name { result.has(name) == has_name(selector, name) }

  match selector {
    :simple(test) => if name_of(test) is some(name) { [name] } else { [] }
    :opposite(inner) | :has_relative(_, inner) => names_in(inner)
    :all_of(parts) | :any_of(parts) => {
      // A relative is its compound's last part, but it's written before the rest.
      var of_relatives = List<Name>(), own = List<Name>()
      for done, part in parts {
        invariant every name: Name {
          (of_relatives.has(name) or own.has(name))
            == any earlier in parts[..done] { has_name(earlier, name) }
        }

        if part is :has_relative(_, _) {
          of_relatives.append(names_in(part))
        } else {
          own.append(names_in(part))
        }
      }

      of_relatives + own
    }
  }
}
