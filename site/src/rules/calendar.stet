// Earth's time is counted in days from the launch, which is on the twins' birthday, 1 January.

pub const days_per_year = 365
pub const launch_year = 2200
pub const launch_age = 25

pub fn year_of(day: Int) -> Int { launch_year + day / days_per_year }

// How old a twin is who has lived this many days since the launch.
pub fn age_after(days: Int) -> Int { launch_age + days / days_per_year }

// The day on which the twin on Earth reaches this age.
pub fn birthday(age: Int) -> Int { (age - launch_age) * days_per_year }

pub fn in_years(days: Int) -> F64 { F64(days) / F64(days_per_year) }
