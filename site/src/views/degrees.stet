import ../rules/egg { coolest_ideal, warmest_ideal }
import ../rules/reading { Reading, show_degrees }

// A temperature, colored by what an egg would make of it.
pub view Degrees(reading: Reading) {
  <span class="degrees" class.cold={reading < coolest_ideal} class.hot={reading > warmest_ideal}>
    {show_degrees(reading)}
  </span>
}
