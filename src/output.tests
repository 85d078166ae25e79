import unicode

expect shown("PX-200/é") == "PX-200/é"
expect shown("") == `""`
expect shown("north well") == `"north well"`
expect shown("a=b") == `"a=b"`
expect shown(`a"\`) == `"a\"\\"`
expect shown("a\nset rpm\u{1b}") == `"a\u{a}set rpm\u{1b}"`

// Reads one printed word back, and returns it with the text that follows it.
fn read_word(printed: Str) -> (Text, Text) {
  quoted = printed.strip_prefix("\"") else {
    end = printed.find_in(word_ends) else printed.size
    return (printed[..end], printed[end..])
  }

  var word = "", rest = quoted
  loop {
    at = rest.find_in(quote_or_escape) else panic("a quote is closed")
    word.add(rest[..at])
    if rest[at] == '"' { return (word, rest[at + 1..]) }
    if rest[at..].strip_prefix("\\u\{") is some(escape) {
      (digits, some(after)) = escape.cut('}') else panic("an escape is closed")
      code = digits.parse_digits(16) else panic("an escape is in hex")
      word.push_char(Char.of(u32(code)) else panic("an escape is a character"))
      rest = after
    } else {
      word.add(rest[at + 1..at + 2])
      rest = rest[at + 2..]
    }
  }
}

const word_ends = ascii_set(" =\n")
const quote_or_escape = ascii_set("\"\\")

test "no name or value can be misread, or forge a line" (name: Text, value: Text) {
  line = "{shown(name)}={shown(value)}"
  expect line.chars.all(c => not c.is_unsafe_to_print() and c != '\n' and c != '\r')
  expect read_word(line) == (name, "={shown(value)}")
  expect read_word(shown(value)) == (value, "")
}

test "every character is printed so that it can be seen, and reads back" {
  for code in 0..=0x10ffff {
    c = Char.of(u32(code)) else continue
    printed = shown("a{c}")
    expect printed.chars.all(part => part == ' ' or not is_blank_on_screen(part))
    expect read_word(printed) == ("a{c}", "")
  }
}

fn is_blank_on_screen(c: Char) -> Bool {
  c.is_space() or c.is_unsafe_to_print() or unicode.is_default_ignorable(c)
}

expect dropped_line("PX", 0, 1200) == "PX is dropped: 0 generations, 1200 devices\n"
