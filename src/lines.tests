import unicode

// Returns the entries that were read, or none if the file was refused.
fn entries_of(file: Str) -> List<Text>? {
  var entries = List<Text>()
  _ = each_entry(file, (_, text, _) => entries.push(text)) catch _ { return none }
  entries
}

// Whitespace either leaves a gap in a line or starts a new one.
test "no whitespace that starts a new line can join two entries into one" {
  for code in 0..=0x10ffff {
    char = Char.of(u32(code)) else continue
    if not char.is_space() { continue }

    file = "one{char}two"
    if char == '\t' or unicode.category(char) is :space_separator {
      expect entries_of(file) == [file]
    } else if char == '\n' {
      expect entries_of(file) == ["one", "two"]
    } else {
      expect entries_of(file) is none
    }

    // At either end of a line it hides nothing, like the form feed that starts a page.
    expect entries_of("one{char}\n{char}two") == ["one", "two"]
  }
}
