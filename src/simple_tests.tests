// Tests what the proofs take as given: a class attribute's words, and how scripts can rewrite it.
import ./helpers { page_of, listed_classes_of }

table Letter | text: Str {
  a          | "a"
  capital    | "A"
  b          | "b"
  dash       | "-"
  space      | " "
}

type Letters = List<Letter> where it.size <= 6

fn spelled(letters: [Letter]) -> Text { letters.map(letter => letter.text).join("") }

test "only HTML's five spaces separate words" (words: List<Letters>) {
  space = each(" ", "\t", "\n", "\r", "\x0c", " \n ")
  names = words.map(word => spelled(word).replace(" ", "\u{a0}\x0b")).filter(name => name != "")
  expect pages.split_words(names.join(space)) == names
  expect pages.split_words(space + names.join(space) + space) == names
}

// What the attribute can become in two calls of classList.toggle.
fn rewrites(saved: Str, classes: [Text]) -> List<Text> {
  var values: List<Text> = [saved]
  for _ in 0..2 {
    for value in copy values {
      words = value.words().map(word => copy word)
      for class in classes {
        others = words.filter(word => word != class)
        toggled = if words.has(class) { others } else { others + [class] }
        values.push(toggled.join(" "))
      }
    }
  }

  values
}

test "no rewriting of a class attribute contradicts its fit" (saved: Letters, first: Letters) {
  classes: List<Text> = [spelled(first).replace(" ", "") + "A", "b-"]
  listed = listed_classes_of(classes.join(" "))
  page = page_of("<p class='{spelled(saved)}'>")
  for value in rewrites(spelled(saved), classes) {
    // Each part of the new value is looked for, in each way.
    for start in 0..=value.size {
      for end in start..=value.size {
        for operator in Operator.all {
          wanted = AttributeTest { name: "class", operator, value: value[start..end] }
          fit = fit_each(:attribute(wanted), page, listed)[3]
          expect fit != if accepts(wanted, value) { Fit.no } else { Fit.yes }
        }
      }
    }
  }
}
