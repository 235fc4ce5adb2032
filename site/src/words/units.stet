// How spans of time, distances and speeds are written.
import ../rules/calendar { days_per_year, in_years }
import ../rules/space { in_light_years, light_day, light_year }

pub fn time_span(days: Int) -> Text {
  if days < days_per_year { days.with_noun("day") } else { "{in_years(days).to_fixed(1)} years" }
}

pub fn distance_text(length: Int) -> Text {
  if length < light_year { return (length / light_day).with_noun("light-day") }
  "{in_light_years(length).to_fixed(1)} light-years"
}

pub fn speed_text(speed: Int) -> Text {
  tenths = if speed % 10 == 0 { "" } else { ".{speed % 10}" }
  "{speed / 10}{tenths}% of light speed"
}

expect [1, 364, 365, 1000].map(time_span) == ["1 day", "364 days", "1.0 years", "2.7 years"]
expect [84 * light_day, 730 * light_day].map(distance_text) == ["84 light-days", "2.0 light-years"]
expect [500, 999].map(speed_text) == ["50% of light speed", "99.9% of light speed"]
