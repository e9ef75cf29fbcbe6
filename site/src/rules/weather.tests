import ./calendar { at }

test "every year has the same days, and each in its own season" (seed: Int) {
  skies = Climate(seed).skies
  expect skies.size == 24
  expect skies[..7].count(sky => sky == :rain) == 2
  expect skies[7..14].count(sky => sky == :heatwave) == 2
  expect skies[14..].count(sky => sky == :clear) == 7
  expect [skies[0], skies[7], skies[14]].all(sky => sky == :clear)
}

expect Climate(1) != Climate(2)

test "the sun shines by day, and the afternoon is warmer than the night" {
  climate = Climate { skies: [] }
  expect climate.weather(at(1, 3)).sunshine == 0.0
  expect climate.weather(at(1, 22)).sunshine == 0.0
  expect climate.weather(at(1, 12) + 3).sunshine.is_near(1.0, 0.001)
  expect climate.weather(at(1, 3)).air.is_near(7.125, 0.001)
  expect climate.weather(at(1, 15)).air.is_near(23.625, 0.001)
}

test "rain falls in the afternoon, which leaves a morning to prepare" {
  climate = Climate { skies: [:clear, :rain] }
  expect not climate.weather(at(1, 14)).is_raining
  expect not climate.weather(at(2, 12)).is_raining
  expect climate.weather(at(2, 14)).is_raining
}
