// loopflow --gap-limit TIME RATING [FEED]
//
// Converts a live feed of stage readings to flows, and writes each as soon as it arrives.
import cli
import io
import reopen
import tasks
import ./failure { Failure }
import ./feed { convert_feed }
import ./lines { Lines }
import ./model { Limbs, Model }
import ./options { Options }

// The feed is converted once, from its start, by the limits on the command line and the range that
// the model reported.
claim before convert_feed(station, _, input, max_ahead) {
  convert_feed never called
    and last cli.read<Options> returned options
    and station.gap_limit == options.gap_limit
    and station.window == options.window
    and identical(station.level_band, options.level_band)
    and identical(station.max_jump, options.max_jump)
    and identical(station.missing, options.missing)
    and max_ahead == options.max_ahead
    and last Model.stage_range returned range
    and identical(station.range, range)
    and any io.reader_or_stdin returned opened { identical(input, opened) }
}

// Nothing else reads the feed or writes a row, so the claims of `convert_feed` are about the whole
// run.
claim never uses Stdin except [io.reader_or_stdin, io.Reader.fill]
claim never uses io.Reader.fill except [Lines.next]
claim never uses Lines.next except [feed.next_line]
claim never uses feed.next_line except [convert_feed]
claim never uses Stdout except [cli.read, cli.report, convert_feed]

// After a crash, the model is fitted again to these same contents, whatever has become of the file.
fn fit(rating: cli.File) -> Limbs {
  contents = io.read(rating.path()) catch e { fail Failure.bad_input("{e}") }
  reopen.after_crash(() => Limbs.fit(contents)) catch e {
    fail Failure.bad_input("{rating}: {e.message}")
  }
}

fn run(options: Options, limbs: Limbs) -> Bool {
  station = options.station(limbs.stage_range())
  input = io.reader_or_stdin(options.feed?.path()) catch e { fail Failure.bad_input("{e}") }
  convert_feed(station, limbs, input, options.max_ahead) catch io.Error(e) {
    fail Failure.lost_output("the record is incomplete: {e}")
  }
}

fn main() -> u8 {
  // The exit codes 0 and 1 say that the whole feed was converted. The one exception is `--help`,
  // which quits from inside `cli.read`.
  claim if result <= 1 { convert_feed returned _ }
  claim before tasks.Exit.quit(code) {
    if code <= 1 and cli.read<Options> returned _ {
      last convert_feed returned is_complete and is_complete == (code == 0)
    }
  }

  options = cli.read<Options>("loopflow", reject_repeats: true) catch e { return cli.report(e) }
  limbs = fit(options.rating) catch failure { return failure.report() }
  exit_code: u8 = (if run(options, limbs) { 0 } else { 1 }) catch failure { failure.report() }

  // Returning would close `limbs`, which waits for the model, and exits with 101 if it has hung.
  // There's nothing to wait for, since the model saves nothing and no row is buffered.
  tasks.quit(exit_code)
}
