# Notes

## Open questions
- **How large may a coefficient be?** The spec asks for overflow to be reported, and gives no width. Here it's 1,024 bits each for the numerator and the denominator. One product of two cubics with uneven decimal knots can already need more than 64.
- **What's the sum of curves over different stretches?** Here it's refused, so that no part of a curve is lost unnoticed. The caller can restrict both first.
- **What's the derivative across a jump?** Here it's refused, since a bound on it would hide an infinite slope. A separate call ignores the jumps.
- **Should thinning give up on a slow curve?** Here it carries on until no knot can go. On a zigzag whose height is just over the tolerance, it may drop one knot in each pass, which takes 15 s for 2,000 points and four times that for twice as many. A limit on the passes would keep it quick, and leave most of those knots in.
- **Should the degree have a limit?** The spec gives none, so here it has none. `with_degree(1000)` takes 15 s on a single line, and an absurd degree panics for lack of memory. A limit would make those a `Problem`, but would also refuse some products.

## Rules that must always hold
1. At every point, a sum or a product of two curves is exactly the sum or the product of their values.
2. Inserting a knot, raising the degree or removing the knots that no longer matter never changes a curve.
3. A curve never leaves the bounds that I'm given for a stretch.
4. A thinned curve is nowhere further from the original than my tolerance.
5. Derivatives and integrals are exact.
6. A joint is exactly as smooth as I'm told that it is.
7. A coefficient that's too large is reported, and is never rounded or wrapped.
8. The knots and coefficients that I take from a curve describe exactly that curve.

## Other rules
- A curve has no value outside its domain, and is never extrapolated.
- Knots needn't be repeated at the ends, and `Spline.new` and `with_knots` keep them as given. Every other result has its first and last knots repeated degree + 1 times.
- No knot may be repeated more than degree + 1 times, whether it's given or inserted.
- A polyline can't jump at its first or last point, or have three points at one x.
- Bounds on a stretch that ends at a jump cover both sides of it. A curve that's restricted to end at a jump ends with the value before it.
- A definite integral from a later point to an earlier one changes sign, while bounds and restrictions refuse such a stretch. Bounds may be asked of a single point.
- Thinning is greedy, and may not find the fewest knots. It never moves or adds a knot, or tries a lower degree. It keeps the values at both ends unless the curve is made of level steps.
- Thinning rounds the coefficients that it makes, to multiples of a power of ten that's at most a thousandth of the tolerance, unless the exact ones are as short. That counts toward the error.
- Thinning goes by a bound on the error, which may be above the true error by a hundredth of the tolerance. A bound that's equal to the tolerance is allowed, and a tolerance of zero only simplifies.
