// What a chart draws, and the temperatures that it has to span for that.
import ../rules/calendar { Tick }
import ../rules/reading { Reading }

const usual_bottom = 270
const usual_top = 410

// A chart that stretches leaves this much room, so that its edge doesn't cut the line's stroke.
const margin = 5

// `before_work` is the faint line, which the page marks "before his work".
pub type Role = past | expected | before_work

pub data Curve { key role: Role, start: Tick, readings: List<Reading> }

// These are in tenths of a degree.
pub type Scale { pub readonly bottom: Int, pub readonly top: Int }
  claim @bottom <= 270 and @top >= 410

pub fn Scale.new(curves: [Curve]) -> Scale {
  // It takes in every reading, and goes no more than half a degree further than it has to.
  claim every curve in curves {
    every reading in curve.readings { result.bottom <= reading <= result.top }
  }

  claim result.bottom == 270
    or curves.any(curve => curve.readings.any(it => it < 270 and it == result.bottom + 5))
  claim result.top == 410
    or curves.any(curve => curve.readings.any(it => it > 410 and it == result.top - 5))

  readings = curves.flat_map(curve => curve.readings)
  Scale {
    bottom: if readings.min() is some(low) and low < usual_bottom {
      low - margin
    } else {
      usual_bottom
    },
    top: if readings.max() is some(high) and high > usual_top { high + margin } else { usual_top },
  }
}

pub fn Scale.height(self) -> Int { @top - @bottom }

// How far down the chart a temperature is.
pub fn Scale.y_of(self, reading: Reading) -> Int { @top - reading }
