test "a list can be written in the usual ways" {
  var classes = ListedClasses()
  classes.add_list("\u{feff}Open, .shown\r\n\ta,b grid-[1fr,2fr]\n")
  expect classes.has(each("open", "OPEN", "shown", "a", "b", "grid-[1fr,2fr]"))
  expect not classes.has(each("", "ope", "c"))
  expect classes.any_contains("PE") and not classes.any_contains("x")
}

test "a class with a comma in its brackets can follow a comma or a dot" {
  var classes = ListedClasses()
  classes.add_list(each("open,grid-[1fr,2fr]", ".grid-[1fr,2fr]"))
  expect classes.has("grid-[1fr,2fr]")
}

test "a name with a backslash, a quote at its start or two dots is refused, as it was written" {
  name = each(`SM\:flex`, `a\`, `"a"`, "'a", `["a"]`, "['a']", ".a.B", "..a", ".w-1.5")
  var classes = ListedClasses()
  expect classes.add_list(each("", "\u{feff}", "b ", "b,", ".b,") + name) fails UnusableName {
    name,
  }
}

test "quotes, brackets and dots may come elsewhere in a name or a list" {
  name = each("w-1.5", "a.b.c", "before:content-['']", "font-['a','b']", "[a='b']:c", "[", "a'")
  var classes = ListedClasses()
  classes.add_list(".a,.b,{name}")
  expect classes.has(each("a", "b", name))
}

table Name | text: Str {
  plain    | "open"
  dotted   | "w-1.5"
  brackets | "grid-[1fr,2fr]"
  nested   | "[&[a],b]:bg-[rgb(0,1,2)]"
}

table Separator | text: Str {
  comma         | ","
  space         | " "
  both          | ", "
  line          | "\r\n"
}

data Entry { name: Name, has_dot: Bool, separator: Separator }

test "each class in a list is found, however the list is written" (entries: List<Entry>) {
  var list = "", classes = ListedClasses()
  for entry in entries {
    list.add("{if entry.has_dot { "." } else { "" }}{entry.name.text}{entry.separator.text}")
  }

  if entries.any(entry => entry.has_dot and entry.name is :dotted) {
    expect classes.add_list(list) fails UnusableName { name: ".w-1.5" }
    return
  }

  classes.add_list(list)
  for name in Name.all {
    expect classes.has(name.text) == entries.any(entry => entry.name == name)
  }
}
