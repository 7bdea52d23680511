test "a name is quoted only as far as it needs" {
  expect show("logs/run-1.log") == "logs/run-1.log"
  expect show("résumé") == "résumé"
  expect show("last run, final") == "'last run, final'"
  expect show("it's\n\\") == `$'it\x27s\x0a\x5c'`
  expect show(system.decode_file_name([0xff, 'a'])) == `$'\xffa'`
}

test "no name can control the terminal" (path: List<u8>) {
  expect not show(system.decode_file_name(path)).chars.any(char => char.is_unsafe_to_print())
}

// Unicode's White_Space and Default_Ignorable_Code_Point beyond ASCII, written out so that the test
// doesn't rest on the same tables as the code.
fn is_space_or_ignorable(code: Int) -> Bool {
  match code {
    0x85 | 0xa0 | 0x1680 | 0x2000..=0x200a | 0x2028 | 0x2029 | 0x202f | 0x205f | 0x3000 => true
    0xad | 0x34f | 0x61c | 0x115f | 0x1160 | 0x17b4 | 0x17b5 | 0x180b..=0x180f => true
    0x200b..=0x200f | 0x202a..=0x202e | 0x2060..=0x206f | 0x3164 | 0xfe00..=0xfe0f | 0xfeff => true
    0xffa0 | 0xfff0..=0xfff8 | 0x1bca0..=0x1bca3 | 0x1d173..=0x1d17a | 0xe0000..=0xe0fff => true
    else => false
  }
}

test "beyond ASCII, a character is escaped just if it's invisible or unsafe" {
  for code in 0x80..=0x10ffff {
    char = Char.of(u32(code)) else continue
    name = "{char}"
    if is_space_or_ignorable(code) {
      expect show(name) == "$'{name.bytes.map(byte => "\\x{Int(byte).hex(2)}").join("")}'"
    } else {
      expect (show(name) == name) == not char.is_unsafe_to_print()
    }
  }
}

test "every name but the top has a parent" {
  expect parent("a/b/c") == "a/b"
  expect parent("a") == top
  expect parent(top) is none
}

test "a typed name is tidied" {
  expect tidy("./logs//run.log") == "logs/run.log"
  expect tidy("./") == top
}

test "a name covers itself and what's beneath it" {
  expect covers(each("out", "."), each("out", "out/a", "out/a/b"))
  expect not covers("out", each("out2", "out2/a", "ou", "in/out", "abc/a", "."))
}
