// Everyone who comes to the sale, and the dollars that they bring.

pub table Person | title: Str   | dollars: u8 {
  you            | "You"        | 30
  amos           | "Amos"       | 0
  dealer         | "Mrs. Vance" | 80
  nurse          | "Mr. Ortega" | 60
  boy            | "Theo"       | 14
}

// Mrs. Vance is in the trade, and a thing's story is nothing to her.
pub fn Person.is_moved_by_stories(self) -> Bool { self is :nurse | :boy }
