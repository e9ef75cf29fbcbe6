// The weather, which follows from a year's kind, its seed and the time alone.
import json { Json }
import math { pi, tau }
import random
import ./calendar { Season, Tick, day_of, hour_of, season_of, ticks_per_day }

pub const sunrise_hour = 6.0
pub const sunset_hour = 19.0

const warmest_hour = 15.0
const rain_starts = 13.0
const rain_ends = 19.0

// The air's usual mean, on every fourth day from the start.
const usual_air = [15.0, 19.0, 27.0, 28.0, 20.0, 18.0, 16.0]

// `warmth` is added to the air's mean, and `swing` is how far the air strays from that in a day.
pub table Sky | title: Str  | sunshine: F64 | warmth: F64 | swing: F64 {
  clear       | "Clear"     | 1.0           | 0.0         | 8.0
  cloudy      | "Cloudy"    | 0.7           | 0.0         | 5.0
  rain        | "Rain"      | 0.35          | -1.0        | 3.0
  cold_snap   | "Cold snap" | 1.0           | -6.0        | 10.0
  heatwave    | "Heatwave"  | 1.05          | 6.0         | 9.0
}

pub Sky is Json

// The kinds of year. `warmth` is added to the air at all times.
pub table Kind | title: Str | warmth: F64 {
  usual        | "Usual"    | 0.0
  warm         | "Warm"     | 4.0
  cold         | "Cold"     | -3.0
  wet          | "Wet"      | 0.0
  dry          | "Dry"      | 0.0
}

pub Kind is Json

// What one of the usual days turns into, in each kind of year.
table sky_in(kind: Kind, usual: Sky) -> Sky {
  :wet | :cloudy => :rain
  :dry | :rain   => :clear
  _    | _       => usual
}

// `air` is in degrees Celsius, and `sunshine` is 1 at noon on a clear day.
pub data Weather { air: F64, sunshine: F64 = 0.0, is_raining: Bool = false }

// Every year starts from the same days in a different order, so that scores can be compared.
table skies_of(season: Season) -> List<Sky> {
  :spring => [:clear, :clear, :cloudy, :rain, :rain, :cold_snap]
  :summer => [:clear, :clear, :clear, :cloudy, :heatwave, :heatwave]
  :autumn => [:clear, :clear, :clear, :clear, :clear, :clear, :cloudy, :cloudy, :cold_snap]
}

// `skies` has the days as they'd be in a usual year.
pub data Climate { skies: List<Sky>, kind: Kind = :usual }

pub Climate is Json

// Each season opens with a clear day, on which to learn its ways.
pub fn Climate.new(seed: Int, kind: Kind = :usual) -> Climate {
  claim result.kind == kind

  var generator = random.new(seed), skies = List<Sky>()
  for season in Season.all {
    var rest = skies_of(season)
    generator.shuffle(edit rest)
    skies.push(:clear)
    skies.append(rest)
  }

  Climate { skies, kind }
}

pub fn Climate.sky(self, day: Int) -> Sky {
  claim if @kind == :wet { result != :cloudy }
  claim if @kind == :dry { result != :rain }

  sky_in(@kind, @skies.get(day - 1) else :clear)
}

pub fn Climate.weather(self, tick: Tick) -> Weather {
  sky = @sky(day_of(tick))
  hour = hour_of(tick)
  mean = mean_air(tick) + @kind.warmth + sky.warmth
  Weather {
    air: mean + sky.swing * (tau * (hour - warmest_hour) / 24.0).cos(),
    sunshine: sky.sunshine * max(sun_height(hour), 0.0),
    is_raining: sky == :rain and rain_starts <= hour < rain_ends,
  }
}

// This is 1 at noon, and below 0 at night.
pub fn sun_height(hour: F64) -> F64 {
  (pi * (hour - sunrise_hour) / (sunset_hour - sunrise_hour)).sin()
}

fn mean_air(tick: Tick) -> F64 {
  span = 4 * ticks_per_day
  last = usual_air.size - 1
  (before, after) = (usual_air[min(tick / span, last)], usual_air[min(tick / span + 1, last)])
  before + (after - before) * F64(tick % span) / F64(span)
}
