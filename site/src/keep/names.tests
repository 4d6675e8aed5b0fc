test "a name has 1 to 40 characters, with no space round them" {
  expect is_name("a") and is_name("ż".repeat(40)) and is_name("Łódź <b>&#")
  expect not is_name(each("", " a", "a\u{a0}", "a".repeat(41)))
}

test "a name is taken in any capitals" {
  expect is_taken("ŁÓDŹ", ["Eddies", "Łódź"]) and not is_taken("Lodz", ["Eddies", "Łódź"])
}

test "a new name has the lowest free number" {
  expect numbered("Eddies", ["Eddies"]) == "Eddies 1"
  expect numbered("Eddies", ["Eddies", "eddies 1", "Eddies 3"]) == "Eddies 2"
  expect numbered("Harbor 1", ["Harbor", "Harbor 1"]) == "Harbor 2"
  expect numbered("My web 2", ["My web 2"]) == "My web 1"
  expect numbered("Route 66", ["Route 66"]) == "Route 66 1"
}

test "a long name is shortened to make room for its number" {
  long = "ż".repeat(37) + " ab"
  expect numbered(long, [long]) == "ż".repeat(37) + " 1"
}

test "copies of any name have names of their own" (text: Text) {
  name: Text = unicode.trim(first_chars(text.repeat(each(1, 40)), 40))
  if name.is_empty() { return }
  var menu: List<Text> = [name]
  for _ in 0..12 {
    next = numbered(menu[menu.size - 1], menu)
    expect is_name(next) and not menu.has(next)
    menu.push(next)
  }
}
