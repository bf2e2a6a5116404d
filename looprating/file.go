package looprating

import (
	"cmp"
	"errors"
	"fmt"
	"math"
	"slices"
	"strconv"
	"strings"
)

const header = "limb,stage,flow,rate"

// A point is one line of a rating file: the flow at a stage, while the stage changed at this rate.
type point struct {
	line              int
	stage, flow, rate float64
}

// parse returns the points of each limb, sorted by stage.
func parse(file []byte) (rising, falling []point, err error) {
	text := strings.TrimPrefix(string(file), "\ufeff")
	for index, line := range strings.Split(text, "\n") {
		line = strings.TrimSpace(line)
		// This comes first, since a comment could hide a point after its CR.
		if strings.Contains(line, "\r") {
			return nil, nil, fmt.Errorf("line %d: it has a CR inside it", index+1)
		}
		if line == "" || line == header || strings.HasPrefix(line, "#") {
			continue
		}
		p, err := parsePoint(line)
		if err != nil {
			return nil, nil, fmt.Errorf("line %d: %w", index+1, err)
		}
		p.line = index + 1
		if p.rate > 0 {
			rising = append(rising, p)
		} else {
			falling = append(falling, p)
		}
	}
	if err := sortLimb("rising", rising); err != nil {
		return nil, nil, err
	}
	if err := sortLimb("falling", falling); err != nil {
		return nil, nil, err
	}
	return rising, falling, nil
}

func parsePoint(line string) (point, error) {
	fields := strings.Split(line, ",")
	if len(fields) != 4 {
		return point{}, errors.New("expected " + header)
	}
	var numbers [3]float64
	for i, name := range []string{"stage", "flow", "rate"} {
		number, err := strconv.ParseFloat(strings.TrimSpace(fields[i+1]), 64)
		if err != nil || !isFinite(number) {
			return point{}, fmt.Errorf("the %s isn't a number", name)
		}
		numbers[i] = number
	}
	p := point{stage: numbers[0], flow: numbers[1], rate: numbers[2]}
	switch limb := strings.TrimSpace(fields[0]); {
	case limb != "rising" && limb != "falling":
		return point{}, errors.New("the limb has to be rising or falling")
	case math.Signbit(p.flow):
		return point{}, errors.New("the flow is negative")
	case limb == "rising" && p.rate <= 0:
		return point{}, errors.New("the rate has to be above 0 on the rising limb")
	case limb == "falling" && p.rate >= 0:
		return point{}, errors.New("the rate has to be below 0 on the falling limb")
	}
	return p, nil
}

// sortLimb sorts a limb's points, and checks that a curve can be drawn through them.
func sortLimb(name string, points []point) error {
	if len(points) < 2 {
		return fmt.Errorf("the %s limb needs at least two points", name)
	}
	slices.SortStableFunc(points, func(a, b point) int { return cmp.Compare(a.stage, b.stage) })
	for i, p := range points[1:] {
		if p.stage == points[i].stage {
			return fmt.Errorf("line %d: the %s limb already has this stage", p.line, name)
		}
	}
	return nil
}

func isFinite(x float64) bool { return !math.IsNaN(x) && !math.IsInf(x, 0) }
