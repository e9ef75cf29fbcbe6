import ./calendar { at }

test "every year has the same days, and each in its own season" (seed: Int) {
  skies = Climate(seed).skies
  expect skies.size == 24
  expect skies[..7].count(sky => sky == :rain) == 2
  expect skies[7..14].count(sky => sky == :heatwave) == 2
  expect skies[14..].count(sky => sky == :clear) == 7
  expect [skies[0], skies[7], skies[14]].all(sky => sky == :clear)
}

expect Climate(1) != Climate(2)

test "the sun shines by day, and the afternoon is warmer than the night" {
  climate = Climate { skies: [] }
  expect climate.weather(at(1, 3)).sunshine == 0.0
  expect climate.weather(at(1, 22)).sunshine == 0.0
  expect climate.weather(at(1, 12) + 3).sunshine.is_near(1.0, 0.001)
  expect climate.weather(at(1, 3)).air.is_near(7.125, 0.001)
  expect climate.weather(at(1, 15)).air.is_near(23.625, 0.001)
}

test "rain falls in the afternoon, which leaves a morning to prepare" {
  climate = Climate { skies: [:clear, :rain] }
  expect not climate.weather(at(1, 14)).is_raining
  expect not climate.weather(at(2, 12)).is_raining
  expect climate.weather(at(2, 14)).is_raining
}

fn days_of(climate: Climate) -> List<Sky> { List.filled_by(24, day => climate.sky(day + 1)) }

test "a Wet year rains on the cloudy days, and a Dry one is clear on the rainy days" (seed: Int) {
  (wet, dry) = (days_of(Climate(seed, :wet)), days_of(Climate(seed, :dry)))
  expect not wet.has(:cloudy)
  expect [wet[..7], wet[7..14], wet[14..]].map(days => days.count(sky => sky == :rain)) == [3, 1, 2]
  expect not dry.has(:rain) and dry.count(sky => sky == :cloudy) == 4
  for day in [1, 8, 15] { expect wet[day - 1] == :clear and dry[day - 1] == :clear }
  for day, usual in days_of(Climate(seed)) {
    expect wet[day] == if usual == :cloudy { :rain } else { usual }
    expect dry[day] == if usual == :rain { :clear } else { usual }
  }
}

test "a Warm year's air is always 4° warmer, a Cold one's 3° colder, and that's all" {
  (kind, offset) = each((Kind.warm, 4.0), (Kind.cold, -3.0))
  seed = each(0..5)
  (usual, other) = (Climate(seed), Climate(seed, kind))
  for tick in at(1, 6)..at(26, 2) {
    (expected, found) = (usual.weather(tick), other.weather(tick))
    expect found.air.is_near(expected.air + offset, 1e-9)
    expect found == Weather { ..expected, air: found.air }
  }
}
