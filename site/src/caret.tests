fn marked(text: Str) -> Caret {
  (before, after) = text.cut('|')
  Caret { before, after: after else "" }
}

test "typing on, backspacing and deleting all stay in one place" {
  expect marked(each("a bc| z", "a | z", "a b|z")).goes_on_from(marked("a b| z"))
}

test "a doubled letter doesn't look like a move, or hide one" {
  expect marked("lo|la").goes_on_from(marked("l|la"))
  expect not marked(each("llo|a", "l|lla")).goes_on_from(marked("l|la"))
}

test "going to another word, or to the other end of this one, is a move" {
  expect not marked(each("|tea z", "a s|tea z", "a tea zz|")).goes_on_from(marked("a tea| z"))
}

test "only what's gone was typed over" {
  expect typed_over("a b c d", "a x d") == "b c"
  expect typed_over("la la", "la la la") == ""
}
