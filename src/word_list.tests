import ./banter

test "spaces, blank lines and comments are ignored, however lines end" {
  source = ["\u{feff}# Compliments", "", "  quite cute \t", " # so", "“(Oh)  you~!”", "in: a"]
  expect read(source.join(each("\n", "\r\n", "\r")))
    == WordList { entries: ["quite cute", "“(Oh)  you~!”", "in: a"] }
}

test "an entry with a slash or a mistake is skipped, and its line is noted" {
  unusable = each("yes/no", "/a", "café", "b2", "?", "(a", "a)", "((a))", "a ~", "suds # nice")
  expect read("# a\r\rtea\r\n{unusable}\nus\n{unusable}")
    == WordList { entries: ["tea", "us"], skipped: [4, 6] }
}

test "an entry that an editor could show on its own line is read, or counted as skipped" {
  before = each("", "#", " # nice ones", "tea")
  line_break = each(banter.line_breaks)
  list = read("us\n{before}{line_break}suds\n")
  expect list.entries.has("suds") or list.skipped == [2]
}

test "a byte that isn't UTF-8 spoils only its own entry" {
  stray = [u8(each(0x80..=0xff))]
  expect read(concat(["#", stray, "\ncaf", stray, "\rtea\n", stray, "\nus"]))
    == WordList { entries: ["tea", "us"], skipped: [2, 4] }
}

test "the built-in list has 300 different replies, and none is skipped" {
  list = read(built_in)
  spellings = list.entries.map(entry => entry.lower_ascii().bytes.filter(byte => byte.is_letter()))
  expect Set.of(spellings).size >= 300
  expect list.skipped.is_empty()
}
