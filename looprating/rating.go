// Package looprating fits the rising and falling limbs of a loop rating, and gives the steady flow
// for a stage.
//
// It takes both limbs to follow the Jones formula, flow² = steady² · (1 + k · rate). The two limbs
// give two such equations at each stage, which settle the steady flow and the sensitivity k there.
package looprating

import (
	"cmp"
	"errors"
	"fmt"
	"math"
	"slices"
)

// A Rating doesn't change once it's fitted, so it's safe for concurrent use.
type Rating struct {
	// The stages that both limbs cover.
	Lowest, Highest float64

	rising, falling limb
}

type limb struct{ flow, rate curve }

func fitLimb(points []point) limb {
	return limb{
		flow: fitCurve(points, func(p point) float64 { return p.flow }),
		rate: fitCurve(points, func(p point) float64 { return p.rate }),
	}
}

// Fit fits a rating to the contents of a rating file.
func Fit(file []byte) (*Rating, error) {
	rising, falling, err := parse(file)
	if err != nil {
		return nil, err
	}
	if err := checkLoop(rising, falling); err != nil {
		return nil, err
	}
	r := &Rating{
		Lowest:  max(rising[0].stage, falling[0].stage),
		Highest: min(rising[len(rising)-1].stage, falling[len(falling)-1].stage),
		rising:  fitLimb(rising),
		falling: fitLimb(falling),
	}
	if r.Lowest >= r.Highest {
		return nil, errors.New("the limbs have no range of stages in common")
	}
	points := slices.Concat(rising, falling)
	// Numbers that overflow are better found now than at the crest of a flood.
	for _, p := range points {
		if !r.Covers(p.stage) {
			continue
		}
		if flow, sensitivity := r.Steady(p.stage); !isFinite(flow) || !isFinite(sensitivity) {
			return nil, fmt.Errorf("line %d: the numbers here are too extreme to fit", p.line)
		}
	}
	if err := checkFlows(points); err != nil {
		return nil, err
	}
	return r, nil
}

// checkLoop refuses a stage that's listed with more water on the falling limb than on the rising.
func checkLoop(rising, falling []point) error {
	risingFlows := make(map[float64]float64, len(rising))
	for _, p := range rising {
		risingFlows[p.stage] = p.flow
	}
	for _, p := range falling {
		if flow, listed := risingFlows[p.stage]; listed && p.flow > flow {
			return fmt.Errorf("line %d: the falling limb carries more than the rising one", p.line)
		}
	}
	return nil
}

// checkFlows refuses a point with more than twice the flow of one at the same or a higher stage.
// That's beyond the scatter of gaugings, so one of the two is likely to be mistyped.
func checkFlows(points []point) error {
	// Within a stage the larger flow comes first, so that the smaller is compared with it.
	sorted := slices.SortedStableFunc(slices.Values(points), func(a, b point) int {
		return cmp.Or(cmp.Compare(a.stage, b.stage), cmp.Compare(b.flow, a.flow))
	})
	largest := sorted[0]
	for _, p := range sorted[1:] {
		if largest.flow > 2*p.flow {
			return fmt.Errorf(
				"line %d has more than twice the flow of line %d, whose stage is the same or higher",
				largest.line, p.line)
		}
		if p.flow > largest.flow {
			largest = p
		}
	}
	return nil
}

// Covers reports whether a stage is within the rating's range.
func (r *Rating) Covers(stage float64) bool { return r.Lowest <= stage && stage <= r.Highest }

// Steady returns the steady flow and the sensitivity k. It panics unless the rating covers stage.
func (r *Rating) Steady(stage float64) (flow, sensitivity float64) {
	if !r.Covers(stage) {
		panic("looprating: the stage is outside the rating's range")
	}
	high, low := r.rising.flow.at(stage), r.falling.flow.at(stage)
	if low >= high {
		// The limbs meet, or their curves cross between points, so there's no loop here.
		return (high + low) / 2, 0
	}
	rise, fall := r.rising.rate.at(stage), -r.falling.rate.at(stage)
	ratio := (low / high) * (low / high)
	weighted := fall + rise*ratio
	return high * math.Sqrt(weighted/(rise+fall)), (1 - ratio) / weighted
}
