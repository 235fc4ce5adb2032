// The ship, and the clock that it carries. It changes speed in no time.
import ./calendar { age_after }
import ./space { Mark, along, between, distance, earth, in_light_cone, light_day, squared_gap }
import ./stars { Star }

// A speed is in thousandths of light's.
pub type Speed = Int where 500 <= it <= 999

// The ship's clock counts millionths of a day.
const ticks_per_day = 1_000_000

// The pilot has to reach a star by the first age, which leaves time to get home by the second.
pub const oldest_at_a_star = 85
pub const oldest_at_home = 90

pub data Voyage { start: Mark, to: Star, speed: Speed, length: Int, days: Int }
pub type Status = docked(Star) | flying(Voyage)
pub type Refusal = already_there | too_old

// The ticks that pass aboard in one of Earth's days, which is √(1 − v²/c²) of a day.
fn clock_rate(speed: Speed) -> Int {
  // Time aboard and distance covered are the legs of a right triangle, whose long side is Earth's
  // time. The rate is rounded down.
  spec covered = speed * ticks_per_day / 1000
  claim result > 0 and result * result + covered * covered <= ticks_per_day * ticks_per_day
  claim (result + 1) * (result + 1) + covered * covered > ticks_per_day * ticks_per_day

  ((1_000_000 - speed * speed) * 1_000_000).isqrt()
}

fn days_to_cover(length: Int, speed: Speed) -> Int { length.ceil_div(speed * light_day / 1000) }

pub proof fn faster_is_younger(length: Int, slow: Speed, fast: Speed) {
  require length > 0 and slow < fast
  claim days_to_cover(length, fast) * clock_rate(fast)
    < days_to_cover(length, slow) * clock_rate(slow)
  claim 0 < clock_rate(slow) < ticks_per_day
  claim days_to_cover(length, fast) <= days_to_cover(length, slow)

  prove 0 < clock_rate(fast) < clock_rate(slow)
}

pub type Ship {
  pub readonly now: Mark = Mark { day: 0, place: earth },
  pub readonly status: Status = :docked(:sun),
  // Every departure and arrival so far. The ship went straight from each to the next.
  turns: List<Mark> = [],
  ticks: Int = 0,
}
  // The ship is where its course says.
  claim if @status is :docked(star) { @now.place == star.place() }
  claim if @status is :flying(voyage) { is_on_course(@now, voyage) and is_below_light(voyage) }

spec fn is_on_course(now: Mark, voyage: Voyage) -> Bool {
  (from, to, done) = (voyage.start.place, voyage.to.place(), now.day - voyage.start.day)
  0 <= done < voyage.days
    and now.place.x == along(from.x, to.x, done, voyage.days)
    and now.place.y == along(from.y, to.y, done, voyage.days)
}

// This leaves the margin that rounding needs.
spec fn is_below_light(voyage: Voyage) -> Bool {
  reach = voyage.days * (light_day - 2)
  squared_gap(voyage.start.place, voyage.to.place()) <= reach * reach
}

pub fn Ship.new() -> Ship { Ship {} }

pub fn Ship.days_aboard(self) -> Int { @ticks / ticks_per_day }

pub fn Ship.track(self) -> List<Mark> { @turns + [@now] }

pub fn Ship.port(self) -> Star? {
  if @status is :docked(star) { star } else { none }
}

pub fn Ship.plan(self, to: Star, speed: Speed) -> Voyage {
  claim result.start == @now and result.to == to and result.speed == speed
  claim result.length == distance(@now.place, to.place())

  // It takes the fewest whole days in which that speed covers the distance.
  claim (result.days - 1) * speed * light_day
    < result.length * 1000
    <= result.days * speed * light_day

  length = distance(@now.place, to.place())
  Voyage { start: @now, to, speed, length, days: days_to_cover(length, speed) }
}

pub fn Voyage.last_day(self) -> Int { @start.day + @days }

pub fn Voyage.days_aboard(self) -> Int { @days * clock_rate(@speed) / ticks_per_day }

// The pilot's age at the end of a voyage that starts now.
pub fn Ship.age_on_arrival(self, voyage: Voyage) -> Int {
  age_after((@ticks + voyage.days * clock_rate(voyage.speed)) / ticks_per_day)
}

pub fn Ship.refusal(self, voyage: Voyage) -> Refusal? {
  if voyage.length == 0 { return :already_there }
  oldest = if voyage.to == :sun { oldest_at_home } else { oldest_at_a_star }
  if @age_on_arrival(voyage) > oldest { :too_old } else { none }
}

// The ship can also change course in the middle of a voyage.
pub fn Ship.set_course(edit self, to: Star, speed: Speed) {
  claim @now == old @now and @ticks == old @ticks
  claim if fails {
    identical(self, old self)
  } else {
    @status == :flying((old self).plan(to, speed))
  }

  // It's refused only if it goes nowhere, or the pilot would be too old at its end.
  spec age = (old self).age_on_arrival((old self).plan(to, speed))
  claim succeeds == (@now.place != to.place() and age <= if to == :sun { 90 } else { 85 })

  voyage = @plan(to, speed)
  if @refusal(voyage) is some(refusal) { fail refusal }
  proof space.larger_square(voyage.length, voyage.days * (light_day - 2))
  @turns.push(@now)
  @status = :flying(voyage)
}

pub fn Ship.pass_day(edit self) {
  claim @now.day == old @now.day + 1

  // The ship never outruns light.
  claim in_light_cone(old @now, @now)

  // Its clock is slow in flight, and keeps Earth's time in port. It docks on the day that was
  // planned.
  claim match old @status {
    :docked(_) => @ticks == old @ticks + ticks_per_day and @status == old @status
    :flying(voyage) => @ticks == old @ticks + clock_rate(voyage.speed)
      and @status
        == if @now.day == voyage.start.day + voyage.days {
          Status.docked(voyage.to)
        } else {
          old @status
        }
  }

  @now.day += 1
  :flying(voyage) = @status else {
    @ticks += ticks_per_day
    return
  }

  @ticks += clock_rate(voyage.speed)
  @now.place =
    between(voyage.start.place, voyage.to.place(), @now.day - voyage.start.day, voyage.days)
  proof space.rounding_keeps_below_light(
    voyage.start.place,
    voyage.to.place(),
    old @now.day - voyage.start.day,
    voyage.days,
    old @now.place,
    @now.place,
  )
  if @now.day == voyage.last_day() {
    @turns.push(@now)
    @status = :docked(voyage.to)
  }
}

// The ship at the end of a voyage that's flown a day at a time, as the page flies it, or none if
// the voyage is refused. It's here for its claims, which say that the planner's forecast comes
// true.
pub fn Ship.after_voyage(self, to: Star, speed: Speed) -> Ship? {
  claim if result is some(arrived) {
    planned = @plan(to, speed)
    planned.length > 0
      and arrived.now == Mark { day: planned.last_day(), place: to.place() }
      and arrived.ticks == @ticks + planned.days * clock_rate(speed)
      and age_after(arrived.days_aboard()) == @age_on_arrival(planned)
      and (arrived.ticks - @ticks) / ticks_per_day == planned.days_aboard()
  }

  var ship = self
  ship.set_course(to, speed) catch _ { return none }
  ship.fly_to_port()
  ship
}

fn Ship.fly_to_port(edit self) {
  claim if old @status is :flying(voyage) {
    @status == :docked(voyage.to)
      and @now.day == voyage.start.day + voyage.days
      and @ticks == old @ticks + (@now.day - old @now.day) * clock_rate(voyage.speed)
  }

  :flying(voyage) = copy @status else return
  while @now.day < voyage.last_day() {
    invariant if @now.day < voyage.start.day + voyage.days {
      @status == :flying(voyage)
    } else {
      @status == :docked(voyage.to)
    }

    @pass_day()
  }
}

// From anywhere to any star, the faster of two ships docks with less time on its clock, and no
// later.
pub proof fn faster_ship_arrives_younger(ship: Ship, to: Star, slow: Speed, fast: Speed) {
  require slow < fast
  claim if ship.after_voyage(to, slow) returns some(tortoise)
      and ship.after_voyage(to, fast) returns some(hare) {
    hare.ticks < tortoise.ticks and hare.now.day <= tortoise.now.day
  }

  if ship.after_voyage(to, slow) returns some(_) and ship.after_voyage(to, fast) returns some(_) {
    (long, short) = (ship.plan(to, slow), ship.plan(to, fast))
    prove long.length > 0 and long.length == short.length
    faster_is_younger(long.length, slow, fast)
  }
}
