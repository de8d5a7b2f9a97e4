// Makes up mailing lists, with the blanks, duplicates and slips that real ones have.
import random { Rng }

pub type Order =
  | walk      // street by street, as a postman delivers
  | shuffled  // the same sort of addresses, in no order

pub const header = "title,forename,surname,number,street,town,county,postcode\n"

const streets_per_town = 60
const towns_per_county = 8
const houses_per_postcode = 32
const mean_houses_per_street = 40

fn word_list(text: Str) -> List<Text> { text.words().map(word => "{word}") }

const women = word_list(
  "Mary Sarah Emma Helen Susan Claire Priya Anne Zoë Laura Fatima Ruth Siobhán Grace Olivia Mei"
)

const men = word_list(
  "John David James Paul Peter Mohammed Andrew Mark Tom Raj George José Ian Oliver Kwame Hugh"
)

const stems = word_list(
  "Ash Black Brad Brook Carl Cran Dun East Fair Glen Green Hal Hart Kings Lang Mar Mill New Nor "
    + "Oak Pen Red Rose Sand Stan Thorn Wal West Whit Wood"
)

const middles = word_list("en er ing le ming ring s ting")
const place_endings = word_list("bury by combe dale field ford ham ley mouth stead ton wick")
const name_endings = word_list("er ett field ford ham kins ley man more son ton well wood worth")
const street_kinds = word_list("Road Street Lane Avenue Close Drive Way Gardens Crescent Terrace")

// Earlier words are commoner, as some names are.
fn pick(edit rng: Rng, words: [Text]) -> Text { words[rng.below(rng.below(words.size) + 1)] }

fn made_up_name(edit rng: Rng, endings: [Text]) -> Text {
  stem = pick(edit rng, stems)
  middle = if rng.chance(0.4) { pick(edit rng, middles) } else { "" }
  "{stem}{middle}{pick(edit rng, endings)}"
}

type Street { name: Text, town: Text, county: Text, sector: Text, houses: Int, step: Int }

// A street depends only on its number, so that it's the same wherever it comes up.
fn Street.new(id: Int) -> Street {
  town_id = id / streets_per_town
  var rng = random.stream(1, id), town_rng = random.stream(2, town_id)
  var county_rng = random.stream(3, town_id / towns_per_county)
  town = made_up_name(edit town_rng, place_endings)
  Street {
    name: "{made_up_name(edit rng, place_endings)} {pick(edit rng, street_kinds)}",
    county: "{made_up_name(edit county_rng, place_endings)}shire",
    sector: "{town[..2].upper_ascii()}{town_id + 1} {id % 10}{letter(id / 10 % 6)}",
    town,
    houses: rng.between(10, 2 * mean_houses_per_street - 10),
    step: if rng.chance(0.7) { 2 } else { 1 },
  }
}

fn letter(index: Int) -> Char { Char(u8(Int(u8('A')) + index)) }

// Where a street has odd and even sides, the walk goes up one and comes back down the other.
fn Street.number_at(self, stop: Int) -> Int {
  if @step == 1 { return stop + 1 }
  if 2 * stop < @houses { 2 * stop + 1 } else { 2 * (@houses - stop) }
}

fn address(edit rng: Rng, street: Street, number: Int) -> Text {
  person = if rng.chance(0.5) {
    "Mr,{pick(edit rng, men)}"
  } else {
    title = pick(edit rng, ["Mrs", "Ms", "Miss", "Dr"])
    "{title},{pick(edit rng, women)}"
  }

  surname = made_up_name(edit rng, name_endings)
  flat = if rng.chance(0.01) { "a" } else { "" }
  town = if rng.chance(0.002) { made_up_name(edit rng, place_endings) } else { street.town }
  county = if rng.chance(0.02) { "" } else { street.county }
  postcode = "{street.sector}{letter(number / houses_per_postcode)}"
  "{person},{surname},{number}{flat},{street.name},{town},{county},{postcode}\n"
}

// Passes `add` the header, and then each address.
pub fn write<E>(count: Size, order: Order, seed: Int, add: fn([u8]) fails E) {
  add(header)
  var rng = random.new(seed), row = ""
  var street_id = 0, street = Street(0), stop = -1
  for _ in 0..count {
    is_duplicate = not row.is_empty() and rng.chance(0.003)
    if not is_duplicate {
      match order {
        :walk => {
          stop += if rng.chance(0.1) { 2 } else { 1 }
          if stop >= street.houses {
            street_id += 1
            street = Street(street_id)
            stop = 0
          }
        }
        :shuffled => {
          street = Street(rng.below(count / mean_houses_per_street + 1))
          stop = rng.below(street.houses)
        }
      }

      row = address(edit rng, street, street.number_at(stop))
    }

    add(row)
  }
}
