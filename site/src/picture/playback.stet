// A day takes effect at once, and is then acted out: first the wind, then the walk, then the well.
import ../rules/journey { Day }

pub const wind_seconds = 1.0
pub const walk_seconds = 1.2
const well_seconds = 0.6

pub data Playback { day: Day, seconds: F64 = 0.0 }

// Each of these three goes from 0 to 1 in its part of the day.
pub fn Playback.blowing(self) -> F64 { @share(0.0, wind_seconds) }
pub fn Playback.walking(self) -> F64 { @share(wind_seconds, walk_seconds) }
pub fn Playback.drinking(self) -> F64 { @share(wind_seconds + walk_seconds, well_seconds) }

pub fn Playback.is_over(self) -> Bool { @drinking() == 1.0 }

fn Playback.share(self, start: F64, length: F64) -> F64 {
  ((@seconds - start) / length).clamp(0.0, 1.0)
}

pub fn ease(progress: F64) -> F64 { progress * progress * (3.0 - 2.0 * progress) }

// Rises from 0 to 1, and falls back again.
pub fn swell(progress: F64) -> F64 { 4.0 * progress * (1.0 - progress) }
