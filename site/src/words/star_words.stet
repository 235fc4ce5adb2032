// What the pilot sees and finds at each star.
import ../rules/stars { Star }
import ../rules/survey { Finding }

pub table sight(star: Star) -> Str {
  :sun       => "The ship is fueled, and the harbor smells of rain."
  :proxima   => "A small red sun flares over a world where it’s always sunset. Home is an extra star in Cassiopeia."
  :barnard   => "This ember was old before Earth was made. Four scorched pebbles hurry around it."
  :sirius    => "You keep the shutters closed, and the light comes through the rivets. A dead star circles in the glare."
  :ross      => "The quietest of red stars shines on a world whose year is ten days long."
  :tau_ceti  => "The sunlight is almost like home’s, and it falls through ten thousand comets."
  :altair    => "It spins so fast that it has flattened, like clay on a wheel."
  :eridani   => "A butter-yellow sun swings its planet in to thaw, and out again to freeze."
  :gliese    => "The planets pass so close that you can see the weather on one from the next."
  :fomalhaut => "A ring of ice, wider than the whole solar system, looks back at you like an eye."
  :chara     => "It’s so like the Sun that you wake up thinking that you’re home."
}

pub fn finding_text(finding: Finding) -> Text {
  match finding {
    :life => "There’s life here. Violet reefs fill the shallows, and they turn to follow your lamp."
    :barren => "The oxygen comes from sunlight on ice. Nothing has ever lived here."
    :rules_out(star) => "Using this star as a lens, you get a close look at {star.title}. It’s lifeless, which saves you a voyage."
    :nothing_new => "It tells you nothing new about life, but you’re the first to see it."
  }
}
