// The command line. The comments on `Options` and its fields are the text of `--help`.
import cli
import ./conversion { Station, Window }
import ./model { StageRange }

// Converts river stage to flow, corrected for the rate of rise.
pub data Options {
  rating: cli.File,      // the rating file, with lines of limb,stage,flow,rate
  feed: cli.File?,       // lines of time,stage, which otherwise come from standard input
  gap_limit: GapLimit,   // how far apart two readings may be to give a rate, such as 30m
  max_ahead: Lead = 1h,  // how far ahead of this machine's clock a reading may be
  window: Window?,       // how far back to take a rate from, in place of the reading before
  level_band: Band?,     // the fastest rise or fall, in m/h, that counts as level
  max_jump: Jump?,       // the most that the stage may change from one reading to the next
  missing: Code?,        // what the logger writes for a stage that it doesn't have, such as -9999
} where (if window is some(span) { span <= gap_limit }), "--window can't be more than --gap-limit"

type GapLimit = Duration where it > 0s, "has to be more than 0"
pub type Lead = Duration where it >= 0s, "can't be negative"
type Band = F64 where it.is_finite() and it >= 0.0, "has to be finite, and 0 or more"
type Jump = F64 where it.is_finite() and it > 0.0, "has to be finite, and more than 0"
type Code = F64 where it.is_finite(), "has to be finite"

pub Options is cli.Cli {
  rating as "RATING",
  feed as "FEED",
  gap_limit as "--gap-limit TIME",
  max_ahead as "--max-ahead TIME",
  window as "--window TIME",
  level_band as "--level-band RATE",
  max_jump as "--max-jump METERS",
  missing as "--missing VALUE"
}

pub fn Options.station(self, range: StageRange) -> Station {
  Station {
    gap_limit: @gap_limit,
    range,
    window: @window,
    level_band: @level_band,
    max_jump: @max_jump,
    missing: @missing,
  }
}
