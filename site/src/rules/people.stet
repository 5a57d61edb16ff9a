// Everyone who comes to the sale, and the dollars that they bring.

pub table Person | title: Str   | dollars: u8 {
  you            | "You"        | 30
  amos           | "Amos"       | 0
  dealer         | "Mrs. Vance" | 80
  nurse          | "Mr. Ortega" | 60
  boy            | "Theo"       | 14
}
