import random
import ./helpers/years { year_left_until }
import ./rules/calendar { at }
import ./rules/digging { dig }
import ./rules/outlook { outlook }
import ./rules/weather { Climate, Kind }

// The chamber's readings for the next 24 hours, by living through them. It's none if the year ends.
fn lived_readings(year: Year) -> List<Reading>? {
  later = year_left_until(year, year.now + 144)
  if later.now < year.now + 144 { return none }
  List.filled_by(145, step => later.readings[year.readings.size - 1 + step])
}

// All that could truly be said at `now`, of a chamber that goes on to have these readings.
fn truths(now: Int, readings: [Reading]) -> List<Text> {
  rising = readings.sorted()
  (least, most) = (show_degrees(rising[0]), show_degrees(rising[144]))
  var first_low = 72
  for step in 72..=144 {
    if readings[step] < readings[first_low] { first_low = step }
  }

  // The minutes count from the midnight that begins tomorrow.
  minutes = 10 * (now + first_low - at(now / 144 + 2, 0))
  time = "{(minutes / 60).zero_pad(2)}:{(minutes % 60).zero_pad(2)}"
  low = "{show_degrees(readings[first_low])} at {time} tomorrow"
  [
    "it peaks at {most}",
    "it peaks at only {most}",
    "it ranges from {least} to {most}",
    "it’s still {low}",
    "it sinks to {low}",
  ]
}

test "whenever he tests, and whatever he has dug, the outlook's number and time come true" {
  set_time_limit(120s)
  kind = each(Kind.all)
  var generator = random.new(Int(kind)), lows = 0
  var year = Year(Climate(Int(kind), kind), loads: 1 + generator.below(6))
  while not year.is_over() {
    if generator.below(20) == 0 and year.obstacle(40) is none {
      for _ in 0..generator.below(4) {
        _ = dig(edit year, :chore(if generator.below(2) == 0 { :rake } else { :scrape }))
      }

      year.test_with_beak()
      said = advise(year, outlook(year)).outlook
      readings = lived_readings(year) else break
      expect truths(year.now, readings).map(truth => "Left like this, {truth}.").has(said)
      if said.contains("tomorrow") { lows += 1 }
    }

    year.pass_tick()
  }

  expect lows >= 5
}
