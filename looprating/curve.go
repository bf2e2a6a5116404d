package looprating

import (
	"math"
	"sort"
)

// A curve is a piecewise cubic through a set of points, by Steffen's method (1990). It never
// overshoots: between two points it stays between their values. So flows that aren't negative give
// a curve that isn't either.
type curve struct{ xs, ys, slopes []float64 }

// fitCurve fits value against stage. It needs at least two points, sorted by distinct stages.
func fitCurve(points []point, value func(point) float64) curve {
	n := len(points)
	c := curve{make([]float64, n), make([]float64, n), make([]float64, n)}
	for i, p := range points {
		c.xs[i], c.ys[i] = p.stage, value(p)
	}
	for i := range n {
		slope := c.secant(0)
		if n > 2 {
			slope = c.parabolaSlope(min(max(i-1, 0), n-3), c.xs[i])
		}
		if i > 0 {
			slope = limitSlope(slope, c.secant(i-1))
		}
		if i < n-1 {
			slope = limitSlope(slope, c.secant(i))
		}
		c.slopes[i] = slope
	}
	return c
}

// secant is the slope of the straight line from point i to the next.
func (c curve) secant(i int) float64 { return (c.ys[i+1] - c.ys[i]) / (c.xs[i+1] - c.xs[i]) }

// parabolaSlope is the slope at x of the parabola through point i and the next two.
func (c curve) parabolaSlope(i int, x float64) float64 {
	bend := (c.secant(i+1) - c.secant(i)) / (c.xs[i+2] - c.xs[i])
	return c.secant(i) + bend*((x-c.xs[i])+(x-c.xs[i+1]))
}

// limitSlope keeps a slope between 0 and twice a neighboring secant, which prevents overshoot.
func limitSlope(slope, secant float64) float64 {
	return math.Max(math.Min(0, 2*secant), math.Min(slope, math.Max(0, 2*secant)))
}

// at evaluates the curve at an x that's within its points.
func (c curve) at(x float64) float64 {
	i := max(sort.SearchFloat64s(c.xs, x)-1, 0)
	width := c.xs[i+1] - c.xs[i]
	t := (x - c.xs[i]) / width
	u := 1 - t
	// In Bézier form every term has the sign of the values, so rounding can't change that sign.
	left, right := c.ys[i]+c.slopes[i]*width/3, c.ys[i+1]-c.slopes[i+1]*width/3
	return u*u*u*c.ys[i] + 3*u*u*t*left + 3*u*t*t*right + t*t*t*c.ys[i+1]
}
