// What a design may be called. Each `menu` has the names that are taken.
import unicode

pub const longest_name = 40

// A design that's begun on Blank is named after this.
pub const blank_stem = "My web"

pub fn is_name(text: Str) -> Bool {
  unicode.trim(text) == text and 1 <= text.char_count() <= longest_name
}

pub fn is_taken(name: Str, menu: [Text]) -> Bool {
  key = unicode.name_key(name)
  menu.any(other => unicode.name_key(other) == key)
}

// The name with the lowest free number after it.
pub fn numbered(name: Str, menu: [Text]) -> Text {
  claim not is_taken(result, menu)

  stem = stem_of(name, menu)
  var number = 1
  loop {
    suffix = " {number}"
    candidate = "{unicode.trim(first_chars(stem, longest_name - suffix.size))}{suffix}"
    if not is_taken(candidate, menu) { return candidate }
    number += 1
  }
}

// "Harbor 1" is followed by "Harbor 2" if there's a Harbor, but "Route 66" by "Route 66 1".
fn stem_of(name: Str, menu: [Text]) -> Str {
  (stem, some(last)) = name.cut_last(' ') else return name
  is_numbered = last.parse_digits(10) is not none and (stem == blank_stem or is_taken(stem, menu))
  if is_numbered { stem } else { name }
}

fn first_chars(text: Str, count: Int) -> Text {
  var start = ""
  for char in text.chars {
    if start.char_count() < count { start.push_char(char) }
  }

  start
}
