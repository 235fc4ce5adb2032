// The ship, and the clock that it carries. It changes speed in no time.
import ./calendar { age_after }
import ./space { Mark, along, between, distance, earth, in_light_cone, light_day, squared_gap }
import ./stars { Star }

// A speed is in thousandths of light's.
pub type Speed = Int where 500 <= it <= 999

// The ship's clock counts millionths of a day.
const ticks_per_day = 1_000_000

// The pilot has to reach a star by the first age, which leaves time to get home by the second.
pub const oldest_at_a_star = 85
pub const oldest_at_home = 90

pub data Voyage { start: Mark, to: Star, speed: Speed, length: Int, days: Int }
pub type Status = docked(Star) | flying(Voyage)
pub type Refusal = already_there | too_old

// The ticks that pass aboard in one of Earth's days, which is √(1 − v²/c²) of a day.
fn clock_rate(speed: Speed) -> Int { ((1_000_000 - speed * speed) * 1_000_000).isqrt() }

fn days_to_cover(length: Int, speed: Speed) -> Int { length.ceil_div(speed * light_day / 1000) }

pub proof fn faster_is_younger(length: Int, slow: Speed, fast: Speed) {
  require length > 0 and slow < fast
  claim days_to_cover(length, fast) * clock_rate(fast)
    < days_to_cover(length, slow) * clock_rate(slow)
  claim 0 < clock_rate(slow) < ticks_per_day

  prove 0 < clock_rate(fast) < clock_rate(slow)
}

pub type Ship {
  pub readonly now: Mark = Mark { day: 0, place: earth },
  pub readonly status: Status = :docked(:sun),
  // Every departure and arrival so far. The ship went straight from each to the next.
  turns: List<Mark> = [],
  ticks: Int = 0,
}
  // The ship is where its course says.
  claim if @status is :docked(star) { @now.place == star.place() }
  claim if @status is :flying(voyage) { is_on_course(@now, voyage) and is_below_light(voyage) }

spec fn is_on_course(now: Mark, voyage: Voyage) -> Bool {
  (from, to, done) = (voyage.start.place, voyage.to.place(), now.day - voyage.start.day)
  0 <= done < voyage.days
    and now.place.x == along(from.x, to.x, done, voyage.days)
    and now.place.y == along(from.y, to.y, done, voyage.days)
}

// This leaves the margin that rounding needs.
spec fn is_below_light(voyage: Voyage) -> Bool {
  reach = voyage.days * (light_day - 2)
  squared_gap(voyage.start.place, voyage.to.place()) <= reach * reach
}

pub fn Ship.new() -> Ship { Ship {} }

pub fn Ship.days_aboard(self) -> Int { @ticks / ticks_per_day }

pub fn Ship.track(self) -> List<Mark> { @turns + [@now] }

pub fn Ship.port(self) -> Star? {
  if @status is :docked(star) { star } else { none }
}

pub fn Ship.plan(self, to: Star, speed: Speed) -> Voyage {
  length = distance(@now.place, to.place())
  Voyage { start: @now, to, speed, length, days: days_to_cover(length, speed) }
}

pub fn Voyage.last_day(self) -> Int { @start.day + @days }

pub fn Voyage.days_aboard(self) -> Int { @days * clock_rate(@speed) / ticks_per_day }

// The pilot's age at the end of a voyage that starts now.
pub fn Ship.age_on_arrival(self, voyage: Voyage) -> Int {
  age_after((@ticks + voyage.days * clock_rate(voyage.speed)) / ticks_per_day)
}

pub fn Ship.refusal(self, voyage: Voyage) -> Refusal? {
  if voyage.length == 0 { return :already_there }
  oldest = if voyage.to == :sun { oldest_at_home } else { oldest_at_a_star }
  if @age_on_arrival(voyage) > oldest { :too_old } else { none }
}

// The ship can also change course in the middle of a voyage.
pub fn Ship.set_course(edit self, to: Star, speed: Speed) {
  claim @now == old @now
  claim if fails { identical(self, old self) }

  voyage = @plan(to, speed)
  if @refusal(voyage) is some(refusal) { fail refusal }
  proof space.larger_square(voyage.length, voyage.days * (light_day - 2))
  @turns.push(@now)
  @status = :flying(voyage)
}

pub fn Ship.pass_day(edit self) {
  claim @now.day == old @now.day + 1

  // The ship never outruns light.
  claim in_light_cone(old @now, @now)

  @now.day += 1
  :flying(voyage) = @status else {
    @ticks += ticks_per_day
    return
  }

  @ticks += clock_rate(voyage.speed)
  @now.place =
    between(voyage.start.place, voyage.to.place(), @now.day - voyage.start.day, voyage.days)
  proof space.rounding_keeps_below_light(
    voyage.start.place,
    voyage.to.place(),
    old @now.day - voyage.start.day,
    voyage.days,
    old @now.place,
    @now.place,
  )
  if @now.day == voyage.last_day() {
    @turns.push(@now)
    @status = :docked(voyage.to)
  }
}
