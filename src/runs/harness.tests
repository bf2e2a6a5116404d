// The tests in this folder run the real main, with the real Go model, on a simulated machine. This
// file has what they share.
import server/scenarios { CommandResult, run_command, write_file }
import /src/main

pub const example_rating: [u8] = embed "../../example/rating.csv"

// This one gives round numbers. At a stage of 3, the steady flow is 100 and k is 0.75.
pub const round_rating = "rising,1,12.5,0.75\nrising,3,125,0.75\nrising,5,250,0.75\n"
  + "falling,1,6.25,-0.8125\nfalling,3,62.5,-0.8125\nfalling,5,125,-0.8125\n"

pub const usual = "--gap-limit 30m rating"

// The date of every feed that's written out. It's before the simulated clock's.
pub const day = "2020-01-05"

pub const header = "time,stage,flow,limb,correction,steady_flow,rate,status,reason\n"

pub const window_header =
  "time,stage,flow,limb,correction,steady_flow,rate,status,reason,rate_from\n"

// Plays the scene on a machine that has the command, and these contents in a file named "rating".
pub fn with_rating(contents: [u8], scene: fn()) {
  scenarios.run(main.main, autostart: false, files: [("rating", contents)], scene)
}

// Runs the command with the feed on standard input, and with any options besides the usual ones.
pub fn run_feed(feed: [u8], options: Str = "") -> CommandResult {
  run_command("{options} {usual}", input: feed)
}

// The same, with the feed in a file.
pub fn run_feed_file(feed: [u8], options: Str = "") -> CommandResult {
  write_file("feed", feed)
  run_command("{options} {usual} feed")
}

// Puts `day` in front of each line, which begins with a time of day.
pub fn dated(lines: [Str]) -> Text { lines.map(line => "{day}T{line}\n").join("") }
