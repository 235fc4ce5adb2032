import colors { Color }
import palette
import test_tabs { css }
import ../helpers/logbooks { round_trips }
import ../helpers/page { open_caught_up }
import ../words/cast { Cast, Skin }

fn color(text: Str) -> Color { colors.parse(text) else panic("{text} should be a color") }

fn expect_to_stand_out(hair: Color, skin: Skin) {
  expect palette.contrast(hair, color(skin.color)) >= 1.6
}

fn is_gray(hair: Color) -> Bool {
  [dimmest, _, brightest] = [hair.red(), hair.green(), hair.blue()].sorted() else return false
  dimmest >= 80 and brightest - dimmest <= 20
}

test "at 54, Wren's hair is gray, and not the color of the face" with test_tabs {
  set_time_limit(120s)
  tab = open_caught_up(round_trips(1, [(:tau_ceti, 800)]))
  expect tab.texts(css(".clock.twin .figure, .name.twin")) == ["Wren, 54", "Wren, 54"]
  for face in [".clock.twin .face", ".the-twin .face"] {
    style = tab.attribute(css(face), "style") else panic("a face has a color for its hair")
    hair = color(style.replace("color:", "").replace(";", "").trim())
    expect_to_stand_out(hair, Cast(1).looks.skin)
    expect is_gray(hair)
  }
}

test "hair of any color stands out from every skin at every age, and is gray from 52" (
  hair: (u8, u8, u8),
) {
  for skin in Skin.all {
    looks = Looks { skin, hairstyle: :bob, hair: (hair.0, hair.1, hair.2) }
    for age in 0..=100 {
      expect_to_stand_out(hair_color(looks, age), skin)
      if age >= 52 { expect is_gray(hair_color(looks, age)) }
    }
  }
}

test "the twins' hair keeps its color until 40, and never darkens with age" {
  for seed in 0..100 {
    looks = Cast(seed).looks
    expect hair_color(looks, 40) == hair_color(looks, 0) and not is_gray(hair_color(looks, 40))
    for age in 40..100 {
      // This allows for rounding to whole levels of red, green and blue.
      expect hair_color(looks, age + 1).to_oklab().0 > hair_color(looks, age).to_oklab().0 - 0.005
    }
  }
}
