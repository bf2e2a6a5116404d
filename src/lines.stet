// Splits the feed into lines, and neither keeps nor waits for more of one than it takes to judge
// it.
import io
import ./reading { Line, flaw_of, is_flawed }

// Each file of a rotated feed may begin with one, so it's dropped from the start of any line.
const byte_order_mark = "\u{feff}"

// A line stays in `input` until the next is asked for. So a flawed one can be reported before the
// rest of it has arrived.
pub type Lines { input: io.Reader, has_begun: Bool }

pub fn Lines.new(take input: io.Reader) -> Lines {
  claim identical(result.input, input) and not result.has_begun

  Lines { input, has_begun: false }
}

// Returns none at the end of the feed.
pub fn Lines.next(edit self) -> Line? {
  claim never uses files except [files.read]
  claim @input.name == old @input.name and @input.end == old @input.end
  claim if fails { io.Reader.fill failed _ }

  // However long a line is, it never asks for more than a mark, 4,096 bytes and a CR LF.
  claim before io.Reader.fill(_, wanted) { wanted <= 3 + 4096 + 2 }

  // It hands on each line of the feed in turn, however the bytes were split as they arrived.
  claim every contents: List<u8> {
    if succeeds and is_feed(@input, contents) {
      unread = (old self).unread(contents)
      is_first_line(result, unread) and @unread(contents) == after_line(unread)
    }
  }

  if @has_begun { skip_line(edit @input) }
  @has_begun = true
  peek_line(edit @input)
}

fn skip_line(edit input: io.Reader) {
  spec start = (old input).position()
  claim input.name == old input.name and input.end == old input.end
  claim every contents: List<u8> {
    if succeeds and is_feed(input, contents) {
      bytes_from(input.position(), contents) == after_line(bytes_from(start, contents))
    }
  }

  while input.fill(1) > 0 {
    invariant input.name == old input.name and input.end == old input.end
    invariant start <= input.position()
    invariant every contents: List<u8> {
      if is_feed(input, contents) {
        every i in start..input.position() { i < contents.size and contents[i] != '\n' }
      }
    }

    if input.buffered().find('\n') is some(at) {
      input.skip(at + 1)
      return
    }

    input.skip(input.buffered().size)
  }
}

fn peek_line(edit input: io.Reader) -> Line? {
  spec start = (old input).position()
  claim input.name == old input.name and input.end == old input.end and input.position() == start
  claim every contents: List<u8> {
    if succeeds and is_feed(input, contents) { is_first_line(result, bytes_from(start, contents)) }
  }

  var seen = 0
  while input.fill(seen + 1) > seen {
    invariant input.position() == start and seen < 3 + 4096 + 2
    invariant 0 <= seen <= input.buffered().size and not input.buffered()[..seen].has('\n')

    if first_line(input.buffered()) is some(line) { return line }
    seen = input.buffered().size
  }

  if seen == 0 {
    none
  } else {
    Line { text: without_mark(input.buffered()), is_ended: false }
  }
}

// Returns none if it takes more bytes to judge the line.
fn first_line(arrived: [u8]) -> Line? {
  claim if result is none { not arrived.has('\n') and arrived.size < 3 + 4096 + 2 }
  claim every feed: List<u8> {
    if arrived.is_prefix_of(feed) and result is not none { is_first_line(result, feed) }
  }

  (start, rest) = without_mark(arrived).cut('\n')

  // A CR that's the last byte so far may be the start of a CR LF, so it doesn't count yet.
  text = start.strip_suffix("\r") else start
  if rest is none and flaw_of(text) is none { return none }
  Line { text, is_ended: rest is not none }
}

fn without_mark(bytes: [u8]) -> [u8] { bytes.strip_prefix(byte_order_mark) else bytes }

// All that has been read agrees with `contents` being the whole feed.
spec fn is_feed(input: io.Reader, contents: [u8]) -> Bool {
  io.holds(input.name, contents) and contents.size <= input.end
}

// What's left of the feed, from the start of its next line.
spec fn Lines.unread(self, contents: [u8]) -> [u8] {
  rest = bytes_from(@input.position(), contents)
  if @has_begun { after_line(rest) } else { rest }
}

spec fn bytes_from(at: Int, bytes: [u8]) -> [u8] { bytes[at.clamp(0, bytes.size)..] }
spec fn after_line(bytes: [u8]) -> [u8] { bytes_from(bytes.find_or_end('\n') + 1, bytes) }

// `found` is the first line of these bytes, or enough of it to show its first flaw.
spec fn is_first_line(found: Line?, bytes: [u8]) -> Bool {
  line = found else return bytes.size == 0
  (start, rest) = (bytes.strip_prefix("\u{feff}") else bytes).cut('\n')
  whole = if rest is none { start } else { start.strip_suffix("\r") else start }
  bytes.size > 0
    and if is_flawed(whole) {
      line.text.is_prefix_of(whole) and is_flawed(line.text)
    } else {
      line.text == whole and line.is_ended == (rest is not none)
    }
}
