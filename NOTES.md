# Notes

## Open questions
None.

## Rules that must always hold
1. At every point, a sum or a product of two curves is exactly the sum or the product of their values.
2. Inserting a knot, raising the degree or removing the knots that no longer matter never changes a curve.
3. A curve never leaves the bounds that I'm given for a stretch.
4. A thinned curve is nowhere further from the original than my tolerance.
5. Derivatives and integrals are exact.
6. A joint is exactly as smooth as I'm told that it is.
7. A coefficient that's too large is reported, and is never rounded or wrapped. An overflow is only reported if the curve that I asked for, or a y in my table, really has a number that's too long.
8. The knots and coefficients that I take from a curve describe exactly that curve.
9. A curve drawn through a table passes exactly through each point, or within the tolerance that I gave. At a split, it arrives at the earlier point from the left.
10. As it's drawn, a shape-keeping curve has exactly the end slopes that I gave. Between two neighboring points, it goes from one value to the other without overshooting or turning back.
11. Except at a split, neither kind is drawn with a corner, and the smoothest has no jump in its second derivative.
12. Entering a row again, next to itself, never changes the curve or the refusal that I get.

## Other rules

### Curves
- Knots needn't be repeated at the ends. No knot may be repeated more than degree + 1 times, whether it's given or inserted.
- A result has its first and last knots repeated degree + 1 times, unless it comes from `Spline.new` or `with_knots`.
- Bounds on a stretch that ends at a jump cover both sides of it, and may be asked of a single point.
- A definite integral from a later point to an earlier one changes sign.

### Refusals
- A call with several faults reports the first of these:
  1. A negative tolerance.
  2. A table that's too short, out of order or badly split, and then a y in it that's too long.
  3. A slope that turns back, on the first stretch before the last.
  4. A point outside the domain, then a stretch that's backward, and then a slack that isn't positive.
  5. A coefficient of the result that overflows.
- A table is checked once its doubled rows count as one, and it has been reversed if it falls. So "start", "earlier" and "later" go by the rows as they then stand, at a split too, and so does the x or the index in a refusal.
- A table can't split at its first or last point, or have three points at one x.
- A y that's too long for a coefficient is an `:overflow` with the point's index, even where a tolerance could round it away.

### The shape-keeping curve
- Its slope at an inner point is 3(g + h) / ((g + 2h)/a + (2g + h)/b), where the lines before and after it have slopes a and b, and widths g and h. It's zero if a and b differ in sign, or either is zero. At an end with no slope given, it's twice the line's slope less the neighbor's, or zero if that has the opposite sign to the line's. If a side has just two points, a slope that's given at one is the neighbor's for the other, and with none given they give their line.
- Where a stretch's end slopes are p and q times its line's, its cubic is kept if neither is negative, and p + q ≤ 3 or (p + q - 3)² ≤ pq. So it may come to rest on the way. No joint is added between two points to meet a slope.

### The smoothest curve, with a positive tolerance
- It's still exact at both ends of each side of a split, in its value and in its end condition. A side that's a straight line, or has just two points, isn't rounded at all.
- It's rounded much more finely than the tolerance asks, so it usually misses by under a thousandth of it. If the tolerance is so fine that a rounded number would need 512 bits, the exact one is kept where it's shorter.

### Thinning
- It never moves or adds a knot, or tries a lower degree. It keeps the values at both ends unless the curve is made of level steps.
- It rounds the coefficients that it makes, to multiples of a power of ten that's at most a thousandth of the tolerance, unless the exact ones are as short. That counts toward the error.
- It goes by a bound on the error, which may be above the true error by a hundredth of the tolerance. A bound that's equal to the tolerance is allowed, and a tolerance of zero only simplifies.
