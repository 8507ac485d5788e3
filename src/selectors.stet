// What a selector asks of an element. `nav > a` is "an `a`, whose parent is a `nav`", so every
// combinator is a question about a relative.

pub type Selector =
  | simple(Test)
  | all_of(List<Selector>)
  | any_of(List<Selector>)
  | opposite(Selector)
  | has_relative(Relation, Selector)

pub type Relation = parent | ancestor | previous_sibling | earlier_sibling

// The names of tags and attributes are in lower case.
pub type Test =
  | tag(Text)
  | id(Text)
  | class(Text)
  | attribute(AttributeTest)
  | root
  | empty
  | position(Position)
  | ignores_case  // This comes with a test that can only be trusted on one of HTML's elements.
  | state(Text)   // Something that depends on the visitor, such as :hover, by its name.

pub data AttributeTest {
  name: Text,
  operator: Operator = :exists,
  value: Text = "",
  ignores_case: Bool = false,
}

pub type Operator =
  | exists
  | equals
  | has_word
  | has_dash_prefix
  | starts_with
  | ends_with
  | contains

pub type Counting = from_start | from_end | of_type_from_start | of_type_from_end

// The element's rank among its siblings is `step * n + offset`, for some n from 0 up.
pub data Position { counting: Counting, step: i32 = 0, offset: i32 = 1 }

pub fn Position.includes(self, rank: Size) -> Bool {
  claim result == any n: Int { n >= 0 and @step * n + @offset == rank }

  distance = rank - Int(@offset)
  if @step == 0 { return distance == 0 }
  distance % @step == 0 and distance / @step >= 0
}
