// The Go side of model.stet. stet adds its types and a main function to this package.
package main

import (
	"context"

	"loopflow/looprating"
)

type Limbs struct{ rating *looprating.Rating }

func LimbsFit(ratingFile []byte) (*Limbs, error) {
	rating, err := looprating.Fit(ratingFile)
	if err != nil {
		return nil, err
	}
	return &Limbs{rating}, nil
}

func (l *Limbs) StageRange() StageRange {
	return StageRange{Lowest: l.rating.Lowest, Highest: l.rating.Highest}
}

func (l *Limbs) Steady(_ context.Context, stage float64) Steady {
	flow, sensitivity := l.rating.Steady(stage)
	return Steady{Flow: flow, Sensitivity: sensitivity}
}
