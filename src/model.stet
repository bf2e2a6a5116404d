// The older rating model, which is written in Go. model.go answers this port from the package in
// looprating/, in a sandboxed process of its own.
import glue

// A handle to the fitted limbs.
pub foreign type Limbs

// The stages that a rating covers, including both ends.
pub data StageRange { lowest: F64, highest: F64 }

// What the rating says about one stage. `sensitivity` is the k of the Jones formula,
// flow = steady flow * sqrt(1 + k * rate of rise).
pub data Steady { flow: F64, sensitivity: F64 }

pub port Model {
  Limbs.fit(rating_file: [u8]) -> Limbs fails glue.LibraryError
  Limbs.stage_range(self) readonly -> StageRange

  // The stage has to be in the rating's range.
  Limbs.steady(self, stage: F64) readonly within 2s -> Steady
    guarded claim if result is :ok(steady) { is_amount(steady.flow) }
    guarded claim if result is :ok(steady) { is_amount(steady.sensitivity) }
}

fn is_amount(number: F64) -> Bool { number.is_finite() and number >= 0.0 }
