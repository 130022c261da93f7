// Finds where the wind stayed the same for so long that the anemometer may have been stuck.
import ./running_time { Span }
import ./weather { Period, Wind }

const limit = 24h

pub data Stretch { wind: Wind, times: List<Span> }

// The periods have to be in time order. The time between them neither counts nor ends a stretch.
pub fn stretches(monitored: [Period]) -> List<Stretch> {
  var found = List<Stretch>()
  for steady in monitored.chunks_by(period => period.conditions.wind) {
    times = steady.map(period => period.span)
    if running_time.total_micros(times) > limit.micros() {
      found.push(Stretch { wind: steady[0].conditions.wind, times })
    }
  }

  found
}
