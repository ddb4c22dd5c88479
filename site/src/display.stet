// What a place puts before the player. A lesson, the fair and the valley each fill one in, so that
// the stage, the panel and the speaker needn't ask which it is.
import ./call { Call, Span }
import ./judge { Percent, Verdict }
import ./timing { Slip }

// A call, and where each of its syllables goes.
pub data Sheet { call: Call, spans: List<Span> }

pub data Display {
  // The words above the panel's title, and what Resi says.
  heading: Text,
  speech: Text,
  sheet: Sheet? = none,
  is_readout_low: Bool = false,
  // The reply as far as it has got, and the same once it's over.
  so_far: Verdict? = none,
  marked: Verdict? = none,
  // Which of a song's notes were early or late.
  slips: List<Slip?> = [],
  // A bell rings for each of this score's stars.
  score: Percent? = none,
}
