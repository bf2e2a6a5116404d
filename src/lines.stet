// The rules for the feed's lines: where each ends, and which are left out or passed over. No more
// of a line is kept or waited for than it takes to judge it.
import io

const max_line_bytes = 4096

// A byte-order mark, the longest line and a CR LF. This is only for the claims, so it doesn't use
// the code's constants.
const most_bytes_needed = 3 + 4096 + 2

// Each file of a rotated feed may begin with one, so it's dropped from the start of any line.
const byte_order_mark = "\u{feff}"

// `text` is without its ending or a byte-order mark.
pub type Line { pub readonly text: List<u8>, pub readonly status: Status }
  // A flawed line is marked with the flaw that shows first, whatever else it holds.
  claim (@status is :flawed(:cr_inside)) == shows_cr(@text)
  claim (@status is :flawed(:too_long)) == (@text.size > 4096 and not shows_cr(@text))
  claim (@status is :flawed(_)) == is_flawed(@text)

pub type Status =
  | ended          // The line is whole, and has its LF.
  | torn           // The feed stopped before its LF.
  | flawed(Fault)  // Its LF wasn't waited for, so the text may be just the line's start.

pub table Fault | message: Str {
  cr_inside     | "it has a CR inside it"
  too_long      | "it's too long"
  not_ended     | "it has no line ending"
}

// A line stays in `input` until the next is asked for. So a flawed one can be reported before the
// rest of it has arrived.
pub type Lines { input: io.Reader, has_begun: Bool }

pub fn Line.new(text: [u8], has_lf: Bool) -> Line {
  if flaw_of(text) is some(flaw) { return Line { text, status: :flawed(flaw) } }
  Line { text, status: if has_lf { :ended } else { :torn } }
}

// A flaw is a fault that can show before a line has ended, and that no later bytes can mend.
fn flaw_of(text: [u8]) -> Fault? {
  claim (result is not none) == is_flawed(text)

  // Past the limit, the line was too long before any CR in it could show.
  if text.first_items(max_line_bytes).trim().has('\r') { return :cr_inside }
  if text.size > max_line_bytes { :too_long } else { none }
}

// Returns the trimmed text, or none for a line that isn't meant as a reading: a blank one, a
// comment or the header. Fails if the line has to be left out.
pub fn Line.content(self) -> [u8]? {
  claim never panics

  // A flawed line is reported for the flaw that shows first, whatever else it holds.
  claim (fails Fault.cr_inside) == shows_cr(@text)
  claim (fails Fault.too_long) == (@text.size > 4096 and not shows_cr(@text))

  // No other line is passed over in silence.
  claim (succeeds and result is none) == (is_remark(@text) and not is_flawed(@text))

  // A torn line may have lost anything, so that's the reason that's given for it.
  claim (fails Fault.not_ended) == (@status is :torn and not is_remark(@text))

  claim if succeeds and result is some(text) { @status is :ended and text == @text.trim() }

  if @status is :flawed(flaw) { fail flaw }

  trimmed = @text.trim()
  if trimmed.is_empty() or trimmed.starts_with("#") or trimmed == "time,stage".bytes { return none }
  if @status is :torn { fail Fault.not_ended }
  trimmed
}

pub fn Lines.new(take input: io.Reader) -> Lines {
  claim identical(result.input, input) and not result.has_begun

  Lines { input, has_begun: false }
}

// Returns none at the end of the feed.
pub fn Lines.next(edit self) -> Line? {
  claim never uses files except [files.read]
  claim @input.name == old @input.name and @input.end == old @input.end
  claim if fails { io.Reader.fill failed _ }

  // However long a line is, it never asks for more than it takes to judge one.
  claim before io.Reader.fill(_, wanted) { wanted <= most_bytes_needed }

  // It hands on each line of the feed in turn, however the bytes were split as they arrived.
  claim every contents: List<u8> {
    if succeeds and is_feed(@input, contents) {
      unread = (old self).unread(contents)
      is_first_line(result, unread) and @unread(contents) == after_line(unread)
    }
  }

  if @has_begun { skip_line(edit @input) }
  @has_begun = true
  peek_line(edit @input)
}

fn skip_line(edit input: io.Reader) {
  spec start = (old input).position()
  claim input.name == old input.name and input.end == old input.end
  claim every contents: List<u8> {
    if succeeds and is_feed(input, contents) {
      bytes_from(input.position(), contents) == after_line(bytes_from(start, contents))
    }
  }

  while input.fill(1) > 0 {
    invariant input.name == old input.name and input.end == old input.end
    invariant start <= input.position()
    invariant every contents: List<u8> {
      if is_feed(input, contents) {
        every i in start..input.position() { i < contents.size and contents[i] != '\n' }
      }
    }

    if input.buffered().find('\n') is some(at) {
      input.skip(at + 1)
      return
    }

    input.skip(input.buffered().size)
  }
}

fn peek_line(edit input: io.Reader) -> Line? {
  spec start = (old input).position()
  claim input.name == old input.name and input.end == old input.end and input.position() == start
  claim every contents: List<u8> {
    if succeeds and is_feed(input, contents) { is_first_line(result, bytes_from(start, contents)) }
  }

  var seen = 0
  while input.fill(seen + 1) > seen {
    invariant input.position() == start and seen < most_bytes_needed
    invariant 0 <= seen <= input.buffered().size and not input.buffered()[..seen].has('\n')

    if first_line(input.buffered()) is some(line) { return line }
    seen = input.buffered().size
  }

  if seen == 0 { none } else { Line(without_mark(input.buffered()), has_lf: false) }
}

// Returns none if it takes more bytes to judge the line.
fn first_line(arrived: [u8]) -> Line? {
  claim if result is none { not arrived.has('\n') and arrived.size < most_bytes_needed }
  claim every contents: List<u8> {
    if arrived.is_prefix_of(contents) and result is not none { is_first_line(result, contents) }
  }

  (start, rest) = without_mark(arrived).cut('\n')

  // A CR that's the last byte so far may be the start of a CR LF, so it doesn't count yet.
  text = start.strip_suffix("\r") else start
  if rest is none and flaw_of(text) is none { return none }
  Line(text, has_lf: rest is not none)
}

fn without_mark(bytes: [u8]) -> [u8] { bytes.strip_prefix(byte_order_mark) else bytes }

spec fn is_remark(line: [u8]) -> Bool {
  text = line.trim()
  text.size == 0 or text[0] == '#' or text == "time,stage".bytes
}

spec fn has_cr_inside(line: [u8]) -> Bool {
  any cr in 0..line.size {
    line[cr] == '\r'
      and (any i in 0..cr { not line[i].is_space() })
      and (any i in cr + 1..line.size { not line[i].is_space() })
  }
}

spec fn is_flawed(line: [u8]) -> Bool { has_cr_inside(line) or line.size > 4096 }

// A CR inside the line shows before it's too long.
spec fn shows_cr(line: [u8]) -> Bool { has_cr_inside(line[..min(line.size, 4096)]) }

// All that has been read agrees with `contents` being the whole feed.
spec fn is_feed(input: io.Reader, contents: [u8]) -> Bool {
  io.holds(input.name, contents) and contents.size <= input.end
}

// What's left of the feed, from the start of its next line.
spec fn Lines.unread(self, contents: [u8]) -> [u8] {
  rest = bytes_from(@input.position(), contents)
  if @has_begun { after_line(rest) } else { rest }
}

spec fn bytes_from(at: Int, bytes: [u8]) -> [u8] { bytes[at.clamp(0, bytes.size)..] }
spec fn after_line(bytes: [u8]) -> [u8] { bytes_from(bytes.find_or_end('\n') + 1, bytes) }

// `found` is the first line of these bytes, or enough of it to show its first flaw.
spec fn is_first_line(found: Line?, bytes: [u8]) -> Bool {
  line = found else return bytes.size == 0
  (start, rest) = (bytes.strip_prefix("\u{feff}") else bytes).cut('\n')
  whole = if rest is none { start } else { start.strip_suffix("\r") else start }
  bytes.size > 0
    and if is_flawed(whole) {
      line.text.is_prefix_of(whole) and is_flawed(line.text)
    } else {
      line.text == whole and line.status == if rest is none { :torn } else { :ended }
    }
}
