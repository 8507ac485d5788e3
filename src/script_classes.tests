test "a list can be written in the usual ways" {
  var classes = ScriptClasses()
  classes.add_list("\u{feff}Open, .shown\r\n\ta,b grid-[1fr,2fr]\n")
  expect classes.has(each("open", "OPEN", "shown", "a", "b", "grid-[1fr,2fr]"))
  expect not classes.has(each("", "ope", "c"))
  expect classes.any_contains("PE") and not classes.any_contains("x")
}

test "a class with a comma in its brackets can follow a comma or a dot" {
  var classes = ScriptClasses()
  classes.add_list(each("open,grid-[1fr,2fr]", ".grid-[1fr,2fr]"))
  expect classes.has("grid-[1fr,2fr]")
}
