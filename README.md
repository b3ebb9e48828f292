# widewords

Lowers formulas on very wide integers into straight-line word operations.
