// The plants around the nest. They stand in the same places in every forest.

// `paces` is how far east of the nest a plant stands, so a negative number is to the west. A plant
// ripens a leaf every `ripen_hours` until it has `most_ripe`, and each leaf grows `worth` fungus.
pub table Plant | title: Str | paces: Int | ripen_hours: Int | most_ripe: Int | cut_hours: Int
    | worth: Int {
  cecropia | "Cecropia" | -520 | 5  | 14 | 18 | 10
  guava    | "Guava"    | -370 | 6  | 12 | 30 | 9
  hibiscus | "Hibiscus" | -220 | 14 | 7  | 24 | 8
  cassava  | "Cassava"  | 220  | 14 | 7  | 24 | 8
  lemon    | "Lemon"    | 370  | 6  | 12 | 22 | 8
  fig      | "Fig"      | 520  | 5  | 14 | 40 | 12
}

pub type Side = west | east

pub fn Plant.side(self) -> Side {
  if @paces < 0 { :west } else { :east }
}

// The colony starts with trails to these, and knows that they're wholesome.
pub fn Plant.is_familiar(self) -> Bool { self is :hibiscus | :cassava }
