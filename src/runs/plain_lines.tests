// Sends drawn feeds, torn or split anywhere, and compares what becomes of each line with
// `fates_due`, a plain version of the rules for lines that shares no code with the program.
import time
import server/scenarios { CommandResult, start_command }
import ./harness { round_rating, run_feed, run_feed_file, usual, with_rating }

// What a line gets, if it isn't passed over.
table Fate   | message: Str {
  row        | ""
  cr_inside  | "it has a CR inside it"
  too_long   | "it's too long"
  not_ended  | "it has no line ending"
  unreadable | ""
}

// The fates of a feed's lines, each with its line's number. The rows come before the reports.
type Fates = List<(Int, Fate)>

// A plain version of the rules for lines: what's due once these bytes have arrived.
fn fates_due(arrived: [u8], is_closed: Bool) -> Fates {
  var fates = Fates()
  parts = arrived.split('\n').list()
  for minute, part in parts {
    is_ended = minute < parts.size - 1
    line = part.strip_prefix("\u{feff}") else part
    if first_flaw(line, may_have_lf: is_ended or not is_closed) is some(flaw) {
      fates.push((minute + 1, flaw))
      continue
    }

    if not is_ended and not is_closed { break }

    text = line.trim()
    if text.is_empty() or text.starts_with("#") or text == "time,stage".bytes { continue }
    is_reading = text == Kind.reading.line(minute).bytes
    fates.push(
      (minute + 1, if not is_ended { :not_ended } else if is_reading { :row } else { :unreadable })
    )
  }

  fates.sorted_by(((_, fate)) => fate is not :row)
}

// Goes through a line a byte at a time, as it might arrive.
fn first_flaw(line: [u8], may_have_lf: Bool) -> Fate? {
  var has_text = false, is_past_cr = false
  for at, byte in line {
    may_be_ending = byte == '\r' and at == line.size - 1 and may_have_lf
    if at >= 4096 and not may_be_ending { return :too_long }
    if byte == '\r' and has_text { is_past_cr = true }
    if byte.is_space() { continue }
    if is_past_cr { return :cr_inside }
    has_text = true
  }

  none
}

fn fates_shown(stdout: Str, stderr: Str) -> Fates {
  var fates = Fates()
  for row in stdout.lines()[1..] {
    when = time.parse(row.cut(',').0) else panic("not a row")
    fates.push((when.seconds() / 60 + 1, :row))
  }

  for report in stderr.lines() {
    (digits, some(why)) =
      report.trim_prefix("loopflow: line ").cut_text(": left out: ") else panic("not a report")
    fate = Fate.all.first_where(known => known.message != "" and why.starts_with(known.message))
    fates.push((digits.to_int() else panic("not a line's number"), fate else :unreadable))
  }

  fates
}

type Kind = reading | noise | blank | comment | heading

fn Kind.line(self, minute: Int) -> Text {
  match self {
    :reading => "{Moment.epoch() + minute * 1m},3.85"
    :noise => "noise"
    :blank => ""
    :comment => "# gauge 4"
    :heading => "time,stage"
  }
}

table Ending | text: Str {
  lf         | "\n"
  cr_lf      | "\r\n"
  cr_cr_lf   | "\r\r\n"
}

table Space | text: Str {
  no_space  | ""
  spaces    | " \t"
  cr        | "\r"
  wide_cr   | " \r\r "
}

type Marks = Int where 0 <= it <= 2
type NearLimit = Int where 4090 <= it <= 4098

// The parts of a feed line, in their order.
type Draft {
  marks: Marks,
  lead: Space,
  kind: Kind,
  padded_to: NearLimit?,
  trail: Space,
  more: Kind?,
  ending: Ending,
}

type Drafts = List<Draft> where it.size <= 8

fn Draft.line(self, minute: Int) -> Text {
  start = (@lead.text + @kind.line(minute)).pad_end(@padded_to else 0)
  "\u{feff}".repeat(@marks) + start + @trail.text + (@more else :blank).line(minute) + @ending.text
}

test "wherever a feed stops, its rows are those of the lines that were ended" (
  lines: List<(Kind, Ending)>,
  last: Kind,
  lost_bytes: u8,
) with scenarios {
  (mark, is_file) = (each("", "\u{feff}"), each(false, true))
  var ended: Text = mark
  for minute, line in lines { ended.add(line.0.line(minute) + line.1.text) }
  whole = last.line(lines.size) + "\r"
  torn = whole[..whole.size - Int(lost_bytes) % (whole.size + 1)]

  with_rating(round_rating, () => {
    var runs = List<CommandResult>()
    for feed in [ended, ended + torn] {
      runs.push(if is_file { run_feed_file(feed) } else { run_feed(feed) })
    }

    (before, after) = (runs[0], runs[1])
    expect before.stdout.lines().size == 1 + lines.count(line => line.0 is :reading)
    expect before.stderr.lines().size == lines.count(line => line.0 is :noise)
    if torn.is_blank() or torn.starts_with("#") or torn.trim() == "time,stage" {
      expect after == before
      return
    }

    expect after.exit_code == 1 and after.stdout == before.stdout
    report = "loopflow: line {lines.size + 1}: left out: it has no line ending: "
    expect after.stderr.starts_with(before.stderr + report)
    expect after.stderr.lines().size == before.stderr.lines().size + 1
  })
}

// Each cut is some way back from the end of a line, since that's where a split can mislead.
test "each line gets its row or report as soon as it's due, however the bytes are split" (
  drafts: Drafts,
  is_torn: Bool,
  steps_back: List<(u8, u8)>,
) with scenarios {
  var feed = List<u8>(), ends: List<Int> = [0]
  for minute, draft in drafts {
    feed.extend(draft.line(minute))
    ends.push(feed.size)
  }

  if is_torn { _ = feed.pop() }
  cuts = steps_back.map(((line, back)) => {
    (ends[Int(line) % ends.size] - Int(back) % 40).clamp(0, feed.size)
  })

  with_rating(round_rating, () => {
    whole = run_feed_file(feed)
    due = fates_due(feed, is_closed: true)
    expect fates_shown(whole.stdout, whole.stderr) == due
    expect whole.exit_code == if due.all(((_, fate)) => fate is :row) { 0 } else { 1 }

    process = start_command(usual)
    var sent = 0
    for cut in cuts.sorted() + [feed.size] {
      process.type_bytes(feed[sent..cut])
      sent = cut
      expect process.wait_for_exit(1s) is none
      expect fates_shown(process.stdout(), process.stderr())
        == fates_due(feed[..sent], is_closed: false)
    }

    process.close_input()
    expect process.wait_for_exit(1s) == whole.exit_code and process.stdout() == whole.stdout
    expect fates_shown(process.stdout(), process.stderr()) == due
  })
}
