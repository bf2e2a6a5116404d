module loopflow

go 1.23
