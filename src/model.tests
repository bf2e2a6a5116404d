// These tests call the real Go model, in its sandbox.

fn steady_at(limbs: Limbs, stage: F64) -> Steady {
  :ok(steady) = limbs.steady(stage) else panic("the model didn't answer")
  steady
}

// Returns why the model refuses a file, or none if it fits it.
fn refusal(file: Str) -> Text? {
  _ = Limbs.fit(file) catch e { return e.message }
  none
}

fn over_twice(large: Int, small: Int) -> Text {
  "line {large} has more than twice the flow of line {small}, whose stage is the same or higher"
}

const rising = "rising,1,12,0.5\nrising,3,120,0.5\n"
const falling = "falling,1,8,-0.5\nfalling,3,80,-0.5\n"

test "the limbs of a known river give back its steady rating" {
  // This river's steady flow is 10 * stage^1.7, and its k is 0.4. Its limbs have different stages.
  var file = ""
  for step in 2..=16 {
    (limb, rate) = if step % 2 == 0 { ("rising", 0.6) } else { ("falling", -0.25) }
    stage = F64(step) / 2.0
    file.add("{limb},{stage},{10.0 * stage.pow(1.7) * (1.0 + 0.4 * rate).sqrt()},{rate}\n")
  }

  limbs = Limbs.fit(file)
  expect limbs.stage_range() == StageRange { lowest: 1.5, highest: 7.5 }
  for tenths in 15..=75 {
    stage = F64(tenths) / 10.0
    steady = steady_at(limbs, stage)
    expect (steady.flow / (10.0 * stage.pow(1.7))).is_near(1.0, 0.005)
    expect steady.sensitivity.is_near(0.4, 0.02)
  }
}

test "a stage's own rates give back both of its listed flows" {
  steady = steady_at(Limbs.fit(rising + "falling,1,9,-0.2\nfalling,3,80,-0.1"), 3.0)
  expect (steady.flow * (1.0 + steady.sensitivity * 0.5).sqrt()).is_near(120.0, 1e-9)
  expect (steady.flow * (1.0 - steady.sensitivity * 0.1).sqrt()).is_near(80.0, 1e-9)
}

test "there's no loop where the limbs meet or cross" {
  limbs = Limbs.fit("rising,0,0,1\nrising,4,40,1\nfalling,0,0,-1\nfalling,2,22,-1\nfalling,4,30,-1")
  expect steady_at(limbs, 0.0) == Steady { flow: 0.0, sensitivity: 0.0 }
  expect steady_at(limbs, 2.0) == Steady { flow: 21.0, sensitivity: 0.0 }
}

test "a header, comments, spaces, CR LF and the order of the lines change nothing" {
  tidy = Limbs.fit(rising + falling)
  untidy = Limbs.fit(concat([
    [0xef, 0xbb, 0xbf],
    "limb,stage,flow,rate\r\n# 1998\r\n\r\nfalling, 3, 80, -0.5\r\nrising,3,120,0.5\r\n",
    "falling,1,8,-0.5\r\nrising,1,12,0.5",
  ]))
  expect steady_at(untidy, 1.7) == steady_at(tidy, 1.7)
}

table BadLine | line: Str          | message: Str {
  short       | "rising,2,50"      | "expected limb,stage,flow,rate"
  limb        | "level,2,50,1"     | "the limb has to be rising or falling"
  stage       | "rising,two,50,1"  | "the stage isn't a number"
  nan         | "rising,2,NaN,1"   | "the flow isn't a number"
  infinite    | "rising,2,50,Inf"  | "the rate isn't a number"
  negative    | "rising,2,-1,1"    | "the flow is negative"
  minus_zero  | "rising,2,-0,1"    | "the flow is negative"
  not_rising  | "rising,2,50,0"    | "the rate has to be above 0 on the rising limb"
  not_falling | "falling,2,50,0.1" | "the rate has to be below 0 on the falling limb"
  repeated    | "rising,3,121,1"   | "the rising limb already has this stage"
}

test "a bad line is refused by its number" {
  bad = each(BadLine.all)
  expect refusal(rising + falling + bad.line) == "line 5: {bad.message}"
}

table Part | text: Str {
  space    | " "
  cr       | "\r"
  comment  | "# 1998"
  heading  | "limb,stage,flow,rate"
  point    | "rising,2,50,0.5"
}

type Parts = List<Part> where it.size <= 6

test "a line is refused for a CR exactly when it has text on both sides of one" (parts: Parts) {
  is_text = parts.map(part => part is not :space | :cr)
  var has_cr_inside = false
  for at, part in parts {
    if part is :cr and is_text[..at].has(true) and is_text[at..].has(true) { has_cr_inside = true }
  }

  line = parts.map(part => part.text).join("")
  (file, number) = each(("\u{feff}{line}\n" + rising + falling, 1), (rising + falling + line, 5))
  expect (refusal(file) == "line {number}: it has a CR inside it") == has_cr_inside
  if is_text.count(flag => flag) <= 1 { expect refusal(file) is none }
}

test "a flow is compared with the others even if it's outside the range" {
  expect refusal(rising + falling + "rising,9,59,0.5") == over_twice(2, 5)
  expect refusal(rising + falling + "falling,0,17,-0.5") == over_twice(5, 3)
}

test "a file that isn't a loop is refused" {
  expect refusal("") == "the rising limb needs at least two points"
  expect refusal(rising + "falling,1,8,-1") == "the falling limb needs at least two points"
  expect refusal(rising + "falling,3,8,-1\nfalling,4,9,-1")
    == "the limbs have no range of stages in common"
  expect refusal(rising + "falling,1,8,-1\nfalling,3,121,-1")
    == "line 4: the falling limb carries more than the rising one"
  expect refusal("rising,1,12,1\nrising,1.5,1.7e308,1\n" + falling)
    == "line 1: the numbers here are too extreme to fit"
}

// One line of a rating file. The sign of its rate gives its limb.
type Gauging { stage: F64, flow: F64, rate: F64 }

fn file_of(gaugings: [Gauging]) -> Text {
  gaugings
    .map(gauging => {
      limb = if gauging.rate > 0.0 { "rising" } else { "falling" }
      "{limb},{gauging.stage},{gauging.flow},{gauging.rate}\n"
    })
    .join("")
}

// Raises any flow that's less than half of one at the same or a lower stage, to just that half.
fn made_plausible(gaugings: [Gauging]) -> List<Gauging> {
  gaugings.map(gauging => {
    var flow = gauging.flow
    for other in gaugings {
      if other.stage <= gauging.stage { flow = max(flow, other.flow / 2.0) }
    }

    Gauging { ..gauging, flow }
  })
}

type Step { rise: u8, falling_flow: u16, extra_flow: u8, rising_rate: u8, falling_rate: u8 }

test "however jagged a rating is, a steady flow is within the flows listed around it" (
  first: Step,
  second: Step,
  rest: List<Step>,
  part: u8,
) {
  var drawn = List<Gauging>(), stage = -1.0
  for step in [first, second] + rest {
    stage += F64(Int(step.rise) + 1) / 64.0
    (low, high) = (F64(step.falling_flow), F64(Int(step.falling_flow) + step.extra_flow))
    drawn.push(Gauging { stage, flow: high, rate: F64(step.rising_rate) + 1.0 })
    drawn.push(Gauging { stage, flow: low, rate: -F64(step.falling_rate) - 1.0 })
  }

  gaugings = made_plausible(drawn)
  limbs = Limbs.fit(file_of(gaugings))
  for i in 2..gaugings.size by 2 {
    around = gaugings[i - 2..i + 2]
    (below, above) = (gaugings[i - 2].stage, gaugings[i].stage)
    flow = steady_at(limbs, below + (above - below) * F64(part) / 256.0).flow
    expect around.any(listed => flow >= listed.flow - 1e-9)
    expect around.any(listed => flow <= listed.flow + 1e-9)
  }
}

// A limb's points, by their stages in quarters of a meter.
type Limb = Map<i8, Point> where it.size >= 2
type Point { flow: u16, rate: u8 }

fn gaugings_of(limb: Limb, offset: F64, sign: F64) -> List<Gauging> {
  limb.map((quarters, point) => Gauging {
    stage: F64(quarters) / 4.0 + offset,
    flow: F64(point.flow),
    rate: sign * (F64(point.rate) + 1.0) / 100.0,
  })
}

test "the range is what both limbs cover, and the model answers all across it" (
  up: Limb,
  down: Limb,
  part: u8,
) {
  // The limbs never list the same stage, so they're free to cross.
  (ups, downs) =
    (gaugings_of(up, offset: 0.0, sign: 1.0), gaugings_of(down, offset: 0.1, sign: -1.0))
  file = file_of(made_plausible(ups + downs))
  (up_stages, down_stages) = (ups.map(listed => listed.stage), downs.map(listed => listed.stage))
  shared_stages = (up_stages + down_stages).filter(stage => {
    spans(up_stages, stage) and spans(down_stages, stage)
  })

  [lowest, .., highest] = shared_stages.sorted_by(stage => stage) else {
    expect refusal(file) == "the limbs have no range of stages in common"
    return
  }

  limbs = Limbs.fit(file)
  expect limbs.stage_range() == StageRange { lowest, highest }
  for stage in shared_stages + [lowest + (highest - lowest) * F64(part) / 256.0] {
    expect 0.0 <= steady_at(limbs, stage).flow <= 65535.001
  }
}

fn spans(stages: [F64], stage: F64) -> Bool {
  stages.any(listed => listed <= stage) and stages.any(listed => listed >= stage)
}

// Few values, so that stages often tie, and flows are often 0 or exactly twice another. A point's
// flow is its stage plus its scatter, and the points are in no order.
type SmallStage = Int where 0 <= it <= 5
type Scatter = Int where 0 <= it <= 6
type SmallLimb = Map<SmallStage, Scatter> where it.size >= 2

test "a rating is refused exactly when a flow is over twice one at the same or a higher stage" (
  up: SmallLimb,
  down: SmallLimb,
) {
  ups = up.map((stage, more) => Gauging { stage: F64(stage), flow: F64(stage + more), rate: 1.0 })
  downs =
    down.map((stage, more) => Gauging { stage: F64(stage), flow: F64(stage + more), rate: -1.0 })
  gaugings = ups + downs
  refused = refusal(file_of(gaugings))

  // A file that has another fault is refused for that one.
  if down.any((stage, more) => up.get(stage) is some(rising_more) and more > rising_more) {
    expect refused is some(why)
      and why.ends_with("the falling limb carries more than the rising one")
    return
  }

  if ups.all(a => downs.all(b => a.stage <= b.stage))
      or ups.all(a => downs.all(b => a.stage >= b.stage)) {
    expect refused == "the limbs have no range of stages in common"
    return
  }

  var messages = List<Text>()
  for i, one in gaugings {
    for j, other in gaugings {
      if one.stage <= other.stage and one.flow > 2.0 * other.flow {
        messages.push(over_twice(i + 1, j + 1))
      }
    }
  }

  expect if refused is some(why) { messages.has(why) } else { messages.is_empty() }
}

const sample: [u8] = embed "../example/rating.csv"

table Typo | text: Str {
  dropped  | ""
  zero     | "0"
  nine     | "9"
  minus    | "-"
  point    | "."
  exponent | "e"
  comma    | ","
  line_end | "\n"
  comment  | "#"
}

// stet damages no input of a test that runs foreign code, so this test does that itself.
test "a mistyped rating file is refused, or answers across its range" (typos: [(u16, Typo); 3]) {
  var file = copy sample
  for (place, typo) in typos {
    at = Int(place) % file.size
    file = concat([file[..at], typo.text, file[at + 1..]])
    limbs = Limbs.fit(file) catch _ { continue }
    range = limbs.stage_range()
    expect range.lowest < range.highest
    for part in 0..=32 {
      stage = min(range.lowest + (range.highest - range.lowest) * F64(part) / 32.0, range.highest)
      steady = steady_at(limbs, stage)
      expect is_amount(steady.flow) and is_amount(steady.sensitivity)
    }
  }
}
