// Reads whole numbers as people write them.
import unicode
import ./population { Dollars }

// Commas count only between groups of three, since "8,5" and "0,500" are fractions to some people.
pub fn read_whole(text: Str) -> Int? {
  groups = text.split(',').list()
  if groups is [first, _, ..] {
    if first.size is not 1..=3 or first.starts_with("0") { return none }
    if groups[1..].any(group => group.size != 3) { return none }
  }

  groups.join("").parse_digits(10)
}

// As in the page's other fields, there may be a plus sign, and the digits may be of any script.
pub fn read_dollars(text: Str) -> Dollars? {
  var plain = ""
  for character in unicode.trim(text).chars {
    if unicode.digit_value(character) is some(digit) {
      plain.add("{digit}")
    } else {
      plain.push_char(character)
    }
  }

  unsigned = plain.strip_prefix("+") else plain
  Dollars.of(try read_whole(unicode.trim(unsigned.strip_prefix("$") else unsigned)))
}
