// What's remembered of the pilot's homecomings. It colors the letters' words, and sways nothing.
import ./life { Life }

pub data Reunions { last_day: Int? = none }

pub fn Reunions.add(edit self, life: Life) { @last_day = life.day }
