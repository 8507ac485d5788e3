// What a selector asks of an element. `nav > a` is "an `a`, whose parent is a `nav`", so every
// combinator is a question about a relative.

pub type Selector =
  | simple(Test)
  | all_of(List<Selector>)
  | any_of(List<Selector>)
  | has_relative(Relation, Selector)

pub type Relation = parent | ancestor | previous_sibling | earlier_sibling

// The names of tags and attributes are in lower case.
pub type Test =
  | tag(Text)
  | id(Text)
  | class(Text)
  | attribute(AttributeTest)
  | state  // Something that depends on the visitor, such as :hover.

pub data AttributeTest {
  name: Text,
  operator: Operator = :exists,
  value: Text = "",
  ignores_case: Bool = false,
}

pub type Operator =
  | exists
  | equals
  | has_word
  | has_dash_prefix
  | starts_with
  | ends_with
  | contains
