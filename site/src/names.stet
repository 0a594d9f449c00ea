// What the houses are called. The code counts them from 0, and visitors from 1.
import unicode
import ./life/bank { house_count }

const families: List<Text> = [
  "Heron", "Reed", "Otter", "Teal", "Sedge", "Minnow", "Willow", "Egret", "Loach", "Alder",
  "Dipper",
]

pub fn name_of(house: Int) -> Text {
  "{families[house % families.size]} House, no. {(house + 1).with_commas()}"
}

// The house whose number this is, written with or without its comma.
pub fn house_numbered(typed: Str) -> Int? {
  claim if result is some(house) { 0 <= house < 10_000 }

  text = unicode.trim(typed)
  number = try text.replace(",", "").to_int()
  if not 1 <= number <= house_count { return none }
  if text == "{number}" or text == number.with_commas() { number - 1 } else { none }
}

test "every house is found by its number, however it's written" {
  for house in 0..10_000 {
    number = house + 1
    with_comma = if number < 1000 {
      "{number}"
    } else {
      "{number / 1000},{(number % 1000).zero_pad(3)}"
    }

    expect ["{number}", with_comma, " {number} "].all(text => house_numbered(text) == house)
  }
}

test "nothing else finds a house" {
  text = each(
    "",
    " ",
    ",",
    "0",
    "10001",
    "10,001",
    "52.5",
    "5.256",
    "heron",
    "-1",
    "+5",
    "007",
    "52,56",
    ",256",
    "5,,256",
    "5 256",
    "1e3",
    "99999999999999999999",
  )
  expect house_numbered(text) is none
}
