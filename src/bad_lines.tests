// What the tests of the files' parsers share.
import ./lines { BadLines }

// Returns what's wrong with the file, as "LINE: REASON" for each bad line.
pub fn problems<T: Owned>(parse: fn([u8]) -> T fails BadLines, file: [u8]) -> List<Text> {
  _ = parse(file) catch bad { return bad.lines.map(line => "{line.number}: {line.reason}") }
  []
}
