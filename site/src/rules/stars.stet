// The places that the ship can go. Each star is at its real distance from Earth, in the direction
// of its right ascension, so the sky is pressed flat.
import json { Json }
import ./space { Point, light_year }

// x and y are in hundredths of a light-year.
pub table Star | title: Str       | x: Int | y: Int {
  sun          | "Earth"          | 0      | 0
  proxima      | "Proxima"        | -336   | -259
  barnard      | "Barnard’s Star" | 0      | -596
  sirius       | "Sirius"         | -168   | 843
  ross         | "Ross 128"       | -1099  | 58
  tau_ceti     | "Tau Ceti"       | 1070   | 522
  altair       | "Altair"         | 778    | -1478
  eridani      | "82 Eridani"     | 1266   | 1509
  gliese       | "Gliese 581"     | -1325  | -1565
  fomalhaut    | "Fomalhaut"      | 2419   | -671
  chara        | "Chara"          | -2720  | -406
}

pub Star is Json

pub fn Star.place(self) -> Point { Point { x: @x * light_year / 100, y: @y * light_year / 100 } }
