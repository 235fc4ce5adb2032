// The state that the views share. Each part keeps its own vars. They're one module because they
// call each other: a dialog stops the clock, that saves, and a save may load another tab's game.
import json { Json }
import storage
import ./rules/card_fates { card_fates }
import ./rules/cards { Card }
import ./rules/crossings { Crossing }
import ./rules/game { Game }
import ./rules/logbook { Deed, Logbook, Order, Replay, carry_out }
import ./rules/mail { Mail }
import ./rules/matters { Choice }
import ./rules/names { name_in }
import ./rules/ship { Speed }
import ./rules/stars { Star }
import ./words/cast { Cast }

// Saving comes first, since the game starts from the saved seed.
part session/saving, session/play, session/clock, session/dialogs
