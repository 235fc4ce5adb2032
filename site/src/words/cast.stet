// The names and looks of the people in one game. None of this affects the rules.
import random

pub table Skin | color: Literal | shade: Literal {
  fair         | "#f3cfb3"      | "#d9a587"
  olive        | "#dfae82"      | "#ba8559"
  tan          | "#c08a5e"      | "#96633c"
  deep         | "#96623f"      | "#6b4126"
}

pub type Hairstyle = bob | curls | cropped | bun

// The twins are identical, so they share these. `hair` is red, green and blue.
pub data Looks { skin: Skin, hairstyle: Hairstyle, hair: (Int, Int, Int) }

pub data Cast {
  twin: Text,
  partner: Text,
  child: Text,
  second_child: Text,
  friend: Text,
  dog: Text,
  looks: Looks,
}

pub fn Cast.new(seed: Int) -> Cast {
  var rng = random.stream(seed, 2)
  Cast {
    twin: pick(edit rng, [
      "Mara", "Ilan", "Noor", "Tomas", "Wren", "Sefa", "Juno", "Kiran", "Edda", "Remy",
    ]),
    partner: pick(edit rng, ["Anders", "Paloma", "Idris", "Yuki", "Marguerite", "Osei", "Lior"]),
    child: pick(edit rng, ["Vega", "Lyra", "Orin", "Cass", "Mira", "Leo"]),
    second_child: pick(edit rng, ["Pip", "Tam", "Bea", "Ned"]),
    friend: pick(edit rng, ["Dov", "Hana", "Ximena", "Bram", "Folake"]),
    dog: pick(edit rng, ["Biscuit", "Lorentz", "Comet", "Admiral"]),
    looks: Looks {
      skin: pick(edit rng, Skin.all),
      hairstyle: pick(edit rng, Hairstyle.all),
      hair: pick(edit rng, [(43, 31, 32), (92, 55, 35), (140, 62, 34)]),
    },
  }
}

fn pick<T: Copy>(edit rng: random.Rng, items: [T]) -> T { items[rng.below(items.size)] }

// Whoever is closest to the twin in old age, apart from a partner.
pub fn Cast.companion(self, children: Int) -> Str {
  if children > 0 { @child } else { @friend }
}
