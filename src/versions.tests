fn version(text: Str) -> Version { Version.read(text) else panic("that isn't a version") }

test "a version reads back from its text" (original: Version) {
  expect Version.read("{original}") == original
}

test "anything but three plain numbers is refused" {
  text = each(
    "",
    "1",
    "1.2",
    "1.2.3.4",
    "1..3",
    "01.2.3",
    "+1.2.3",
    "1.-2.3",
    "v1.2.3",
    " 1.2.3",
    "1.2.3-rc1",
    "1.2.1000000000000000",
    "1.2.18446744073709551615",
    "1.2.99999999999999999999999",
  )
  expect Version.read(text) is none
}

test "versions are compared as numbers" {
  expect version("1.9.0") < version("1.10.0")
  expect version("1.99.99") < version("2.0.0")
}

test "a range has its lower end, but not its upper end or its exceptions" {
  range = json.decode<Range>(`{"at_least":"1.2.0","below":"2.0.0","except":["1.5.0"]}`)
  for inside in ["1.2.0", "1.5.1", "1.10.0"] { expect range.allows(version(inside)) }
  for outside in ["1.1.9", "1.5.0", "2.0.0"] { expect not range.allows(version(outside)) }
}

test "a range needn't have an upper end" {
  expect Range { at_least: version("1.0.0") }.allows(version("900.0.0"))
}
