import unicode

// Returns the lines that were read, or none if the file was refused.
fn lines_of(file: Str) -> List<Text>? {
  var texts = List<Text>()
  each_line(file, (_, text, _) => texts.push(text)) catch _ { return none }
  texts
}

// Whitespace either leaves a gap in a line or starts a new one.
test "no whitespace that starts a new line can join two lines into one" {
  for code in 0..=0x10ffff {
    char = Char.of(u32(code)) else continue
    if not char.is_space() { continue }

    file = "one{char}two"
    if char == '\t' or unicode.category(char) is :space_separator {
      expect lines_of(file) == [file]
    } else if char == '\n' {
      expect lines_of(file) == ["one", "two"]
    } else {
      expect lines_of(file) is none
    }

    // At either end of a line it hides nothing, like the form feed that starts a page.
    expect lines_of("one{char}\n{char}two") == ["one", "two"]
  }
}

test "a file ends inside a line unless all that follows its last LF is blank" {
  start = each("", "\u{feff}", "one\n", "one\r\n\n")
  expect not ends_inside_line(start + each("", " ", "\t\u{a0}\r"))
  expect ends_inside_line(start + each("two", " two ", "two\r"))
}
