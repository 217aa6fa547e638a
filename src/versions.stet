// A build's version, and the range of versions that it can use of another service.
import json { Json }

pub type Part = Int where 0 <= it <= 999_999_999_999_999

// Versions are compared part by part, as numbers, so 1.10.0 is newer than 1.9.0.
pub data Version { major: Part, minor: Part, patch: Part }
pub Version is Ordered

pub Version is Shown {
  fn text(self) -> Text { "{@major}.{@minor}.{@patch}" }
}

pub Version is FromText {
  misfit = "must be a version, such as 1.4.0"

  fn read(text: Str) -> Version? {
    [major, minor, patch] = text.split('.').list() else return none
    Version {
      major: try read_part(major),
      minor: try read_part(minor),
      patch: try read_part(patch),
    }
  }
}

// A leading zero is refused, so that each version has one spelling.
fn read_part(digits: Str) -> Part? {
  if digits.size > 1 and digits.starts_with("0") { return none }
  Part.of(try Int.of(try digits.to_u64()))
}

pub type Exceptions = List<Version> where it.size <= 20

// `except` is for versions in the range that are known not to work.
pub data Range { at_least: Version, below: Version? = none, except: Exceptions = [] }
pub Range is Json

pub fn Range.allows(self, version: Version) -> Bool {
  claim result == is_in_range(version, self)

  if @below is some(limit) and version >= limit { return false }
  version >= @at_least and not @except.has(version)
}

// The claims' own definitions, which share no code with `allows`.
pub spec fn is_in_range(version: Version, range: Range) -> Bool {
  not is_older(version, range.at_least)
    and (if range.below is some(limit) { is_older(version, limit) })
    and every excepted in range.except { excepted != version }
}

pub spec fn is_older(a: Version, b: Version) -> Bool {
  a.major < b.major
    or (a.major == b.major and a.minor < b.minor)
    or (a.major == b.major and a.minor == b.minor and a.patch < b.patch)
}
