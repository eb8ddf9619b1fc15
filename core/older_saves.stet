// What earlier versions of this package didn't save, and what's assumed in its place. Nothing here
// changes an answer for a series that today's version began.
//
// The first version is the package up to commit 89a3025. It didn't measure how late outcomes were,
// and took `most_open` as the lag. So it saved no lateness for a series, no patience for a level
// and no `judged_before` for a prediction, and its tickets had no terms.
//
// Versions up to commit 2ce8d7c didn't count crowds. Scales and restarts need nothing here, since
// their fields' defaults say what the versions before them did.
//
// These gaps are filled as they're met, and not on loading, which would change what such a tracker
// is saved as.
import ./basis { Basis }
import ./lateness { Lateness }
import ./series { Issued }
import ./steering { patience_at }
import ./track { Track }

// A series from the first version carries on from the lag that it was steering by.
pub fn assumed_lateness(most_open: Size, judged: Size) -> Lateness {
  Lateness.new(lag: most_open, judged)
}

// A level from the first version goes by that lag until its next outcome gives it a patience.
// Returns none for any other level, since a lag only comes from outcomes.
pub fn assumed_patience(track: Track, chosen: Int, lag: Size) -> Int? {
  require chosen >= 1

  if track.last_patience == 0 and lag > 0 { patience_at(track.level, chosen, lag) } else { none }
}

// An outcome of the first version's predictions is taken to be as late as the others, which leaves
// the lag as it is.
pub fn assumed_late_by(lateness: Lateness) -> Size { lateness.lag }

// A series that counted no crowds keeps its lag, as if it had seen a crowd as large as this round's
// peak. In any other series, the peak is within the largest crowd already.
pub fn assumed_crowd(lateness: Lateness) -> Size { lateness.peak }

// The first version took nothing but a forecast. Only its predictions can be closed by a number
// alone.
pub fn is_from_first_version(issued: Issued) -> Bool {
  issued.judged_before is none and issued.basis() == Basis { forecast: issued.forecast }
}
