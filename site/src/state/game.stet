// The crossing that's being played.
import ../rules/chapters { chapters }
import ../rules/grid { Wind }
import ../rules/journey { Journey }

pub var tale = chapters[0]
pub var journey = Journey(@tale.crossing)

pub fn release(wind: Wind) { _ = @journey.release(wind) }
