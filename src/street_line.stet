// Many lists keep the house number and its street in one column. Cutting that into two fields lets
// the street be predicted by the postal code, and the number along the street.

pub type Style =
  | number_first  // 12a Mill Lane
  | number_last   // Mühlweg 12a

// Returns the style that most of a column's cells are in, if there is one.
pub fn detect(cells: [[u8]]) -> Style? {
  for style in Style.all {
    if 2 * cells.count(cell => style.matches(cell)) > cells.size { return style }
  }

  none
}

// This tells a street line from a postal code such as 1234 AB or YO1 7AB.
fn Style.matches(self, cell: [u8]) -> Bool {
  at = @cut(cell)
  (number, street) = match self {
    :number_first => (cell[..at], cell[at..])
    :number_last => (cell[at..], cell[..at])
  }

  number.any(byte => byte.is_digit()) and letter_count(number) <= 1 and letter_count(street) >= 3
}

fn letter_count(bytes: [u8]) -> Int { bytes.count(byte => byte.is_letter() or byte >= 128) }

// Returns where the cell's second part begins. A cell that has no number is all street.
pub fn Style.cut(self, cell: [u8]) -> Int {
  claim 0 <= result <= cell.size

  match self {
    :number_first => {
      start = Int(cell.first() == '"')
      if has_digit_at(cell, start) and cell.find(' ') is some(space) { space + 1 } else { start }
    }
    :number_last => if cell.find_last(' ') is some(space) and has_digit_at(cell, space + 1) {
      space
    } else {
      cell.size
    }
  }
}

fn has_digit_at(cell: [u8], at: Int) -> Bool { cell.get(at) is some(byte) and byte.is_digit() }

test "a postal code or a plain street isn't a street line" {
  expect detect([each("1234 AB,", "YO1 7AB,", "K1A 0B1,", "Mill Lane,", "12,", "").bytes]) is none
}
