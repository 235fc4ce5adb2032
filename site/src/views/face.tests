import colors { Color }
import palette
import test_tabs { css }
import ../helpers { open_caught_up, round_trips }
import ../words/cast { Cast, Skin }

fn color(text: Str) -> Color { colors.parse(text) else panic("{text} should be a color") }

fn expect_to_stand_out(hair: Color, skin: Skin) {
  expect palette.contrast(hair, color(skin.color)) >= 1.6
}

fn is_gray(hair: Color) -> Bool {
  [dimmest, _, brightest] = [hair.red(), hair.green(), hair.blue()].sorted() else return false
  dimmest >= 80 and brightest - dimmest <= 20
}

test "at 54, Wren's hair is gray, and not the color of the face" with test_tabs {
  set_time_limit(120s)
  tab = open_caught_up(round_trips(1, [(:tau_ceti, 800)]))
  expect tab.texts(css(".clock.twin .figure, .name.twin")) == ["Wren, 54", "Wren, 54"]
  for face in [".clock.twin .face", ".the-twin .face"] {
    style = tab.attribute(css(face), "style") else panic("a face has a color for its hair")
    hair = color(style.replace("color:", "").replace(";", "").trim())
    expect_to_stand_out(hair, Cast(1).looks.skin)
    expect is_gray(hair)
  }
}
