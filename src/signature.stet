// An archive's first bytes, which are a mark and then the format's version.

// Any change to a model's predictions needs a new version.
pub table Version | number: u8 {
  alone           | 1
  with_base       | 2
}

const mark = "MLDC"
pub const mark_size = mark.size
pub const size = mark_size + 1

pub fn of(version: Version) -> List<u8> { concat([mark, [version.number]]) }

pub type Signature = known(Version) | unknown_version | cut_short | not_an_archive

pub fn read(start: [u8]) -> Signature {
  rest = start.strip_prefix(mark) else return :not_an_archive
  number = rest.first() else return :cut_short
  version =
    Version.all.first_where(version => version.number == number) else return :unknown_version
  :known(version)
}

test read {
  "MLDC\u{1}" => :known(:alone)
  "MLDC\u{2}" => :known(:with_base)
  "MLDC\u{3}" => :unknown_version
  "MLDC"      => :cut_short
  "MLD"       => :not_an_archive
}
