test "a test compares the exact text" {
  equals = Test { field: "place", comparison: :equals, text: "Bombay" }
  expect equals.accepts("Bombay")
  expect not equals.accepts(each("bombay", "Bombay, India", ""))

  contains = Test { ..equals, comparison: :contains }
  expect contains.accepts(each("Bombay", "near Bombay, India"))
  expect not contains.accepts(each("bombay", "Bomb", ""))
}

test "set overwrites any text" {
  expect Change.set("Mumbai").applied_to(each("Bombay", "")) == "Mumbai"
}

test "replace changes every occurrence, and needs one" {
  rename = Change.replace("Bombay", "Mumbai")
  expect rename.applied_to("Bombay Fort, Bombay") == "Mumbai Fort, Mumbai"
  expect rename.applied_to(each("Poona", "")) is none
  expect Change.replace("Old ", "").applied_to("Old Goa") == "Goa"
  expect Change.replace("New York", "York").applied_to("New York") == "York"
}

test "replace doesn't lengthen a name that's already current" {
  rename = Change.replace("York", "New York")
  expect rename.applied_to("York and New York") == "New York and New York"
  expect rename.applied_to("New York") is none
}
