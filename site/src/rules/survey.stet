// The pilot's mission. Four far stars show oxygen, and just one of them has life.
import random
import ./stars { Star }

const far_stars: List<Star> = [:ross, :tau_ceti, :altair, :eridani, :gliese, :fomalhaut, :chara]

// Any other star is a lens, through which the pilot can rule out one of the four.
pub type Finding = life | barren | rules_out(Star) | nothing_new

pub data Visit { star: Star, day: Int, finding: Finding }

pub type Survey { candidates: List<Star>, pub readonly visits: List<Visit> = [] }

pub fn Survey.new(seed: Int) -> Survey {
  var rng = random.stream(seed, 1)
  Survey { candidates: rng.sample(far_stars, 4) }
}

fn Survey.living_star(self) -> Star { @candidates[0] }

pub fn Survey.discovery(self) -> Visit? { @visits.first_where(visit => visit.finding == :life) }

pub fn Survey.life_found_at(self) -> Star? { @discovery()?.star }

pub fn Survey.visit_to(self, star: Star) -> Visit? {
  @visits.first_where(visit => visit.star == star)
}

// Whether this star may have life, for all that the pilot knows.
pub fn Survey.is_hopeful(self, star: Star) -> Bool {
  @candidates.has(star)
    and @life_found_at() is none
    and @visits.all(visit => visit.star != star and visit.finding != :rules_out(star))
}

// Only the first visit to a star finds anything.
pub fn Survey.visit(edit self, star: Star, day: Int) {
  if star == :sun or @visit_to(star) is not none { return }
  @visits.push(Visit { star, day, finding: @finding_at(star) })
}

fn Survey.finding_at(self, star: Star) -> Finding {
  if star == @living_star() { return :life }
  if @candidates.has(star) { return :barren }
  :rules_out(@candidates[1..].first_where(other => @is_hopeful(other)) else return :nothing_new)
}
