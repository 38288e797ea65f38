// Piecewise polynomial curves in B-spline form, with exact fractions for coefficients.

pub module
