# Reviews

## 2027-01-09, after end slopes for shape-keeping curves (3e17a6d)

**No bug found.**

### What I tried
- About 41,000 random calls against a separate exact model in Python: every way to make a curve, arithmetic, calculus, joints, bounds and thinning. Curves went up to degree 7, with repeated and unclamped knots, and gaps from a billionth to 100,000.
- Among those, 3,200 rising, falling and split tables, with no end slope, one or both. `shape_keeping` gave the model's curve each time, and failed with `:turns_back` just where the model's cubic turns back. `smoothest` kept its end conditions, and reported its real miss.
- 6,000 more thinnings with many ties between error and tolerance. None panicked.
- 15,000 pairs of fractions of up to 9,000 bits, `to_float`, `to_fixed`, odd text for `parse`, and numbers on each side of the 1,024-bit limit.
- Eight kinds of 10,000-point table, among them noise, long pauses, clock times and 17-digit floats. Drawing, combining, areas and bounds took under 2 s, and thinning under 8 s.
- Both README examples, from a new project that added the package. They print what they say.

### For the owner to decide
README.md or NOTES.md names the first four, so I don't count them as bugs.

1. **A row that's entered twice puts a corner in a move, with no warning.** `smoothest` through (0, 0), (1, 100), (1, 100), (2, 100), (3, 250), with both slopes 0, arrives at 1 with a speed of 150 and leaves with -450/7. That's easy to get by joining two lists of waypoints, and `derivative` accepts the curve. Should two equal rows split a table, count as one, or be refused?
2. **A true sensitivity can be refused** (the open question in NOTES.md). If a sensor's last two readings round to the same value, as in (0, 0), (1, 90), (2, 100), (3, 100), an end slope of 0.1 fails with `:turns_back`. So does a steep start, as a slope of 5 on (0, 0), (1, 1), (4, 2), (9, 3). Refusing looks right to me, since no cubic could meet those slopes and keep its shape.
3. **A shape-keeping curve's `integral` can overflow on a very short table.** The README's "about 60" points is for six decimals. With 17-digit numbers, as a program prints its floats, it overflowed at 8 points. `integral_over` still works.
4. **Two slow cases that you've accepted reach minutes on modest tables.** Take the shape-keeping curve through (i, i mod 2). `thinned("0.9")` takes 53 s for 2,000 points and nearly 4 minutes for 4,000, where 0.99 or 0.75 takes half a second for 2,000. And `smoothest` with a tolerance of 0 takes over 5 minutes to report an overflow on 2,000 uneven points.
5. **Thinning a product is much slower than the README's 7 s for a cubic.** For a shape-keeping curve times a smoothest one, on 10,000 uneven points, it took 107 s. That still grows about in step with the knots.

## 2027-01-09, a second look where the first didn't (46ee4f2)

**No bug found.**

### What I tried
All of it was from a new project that added the package, checked by exact arithmetic in Python.

- 6,000 `smoothest` calls at extreme scales: neighboring gaps up to 10^80 times apart, very steep end slopes, and tolerances from 10^-170 to 10^60. Ten reported an overflow. The rest reported their real miss, and were within a hundredth of the tolerance of the exact curve halfway between the points.
- About 1,900 thinnings up to degree 14, with jumps, unclamped knots and tolerances from 10^-40 to 10^40 times the curve's height. None panicked, made a joint rougher, or passed its error at a knot or halfway between two.
- Thinning 12 kinds of 1,000-point signal, such as stairs, hum and a flickering last digit, each drawn in four ways, at 11 tolerances. Only the known zigzag was slow.
- Bounds with known answers, on Chebyshev polynomials up to degree 100. They were right, but that degree takes 6 s with a slack of a billionth, and over 50 s with 10^-100.
- Tables of 25,000 and 200,000 points. Time grew in step, apart from the exact area that the README names, which took 84 s for the larger shape-keeping curve. Using clock times in nanoseconds for x cost nothing.
- All 300,000 texts of up to six characters from `01./-+_e` for `parse`, and fractions of over 100,000 bits with large common factors. A literal such as `"0.{i}"` is refused as the program is built.
- Sixteen tasks that use one curve, and the demo.

### For the owner to decide
These break no rule, so I don't count them as bugs. The README warns of neither of the first two.

1. **Thinning undoes what `shape_keeping` promised.** It keeps the values within the tolerance, but not the end slopes, a pause or the direction. Take the README's move that starts at rest and pauses at 100 mm. After `thinned("10")` it backs up 75/8 mm during the pause, and after `thinned("25")` it sets off at 168.27 mm/s. A small tolerance does it too: through (i, min(i², 100)) for i from 0 to 20, with both slopes 0, `thinned("1")` sets off backward, with a slope of -0.116625. Should the README say so, or should thinning keep these?
2. **Adding up a few calibrations overflows, as when you average them.** With 20-point tables that each have their own uneven x, and six decimals, the sum overflowed at 7 shape-keeping curves, 11 smoothest ones or 61 polylines. With three decimals it was 13 shape-keeping curves, or 29 smoothest. It's reported, as the spec asks. But no call rounds a curve's coefficients, and thinning each sum by a millionth didn't help. Do you want such a call?
3. **A looser tolerance can keep far more knots.** The shape-keeping curve through (i/100, floor(i/7)), for i from 0 to 999, thins to 9 knots at 0.7, but to 140 at 0.8. NOTES.md says that thinning is greedy, but someone who searches for a tolerance by halving wouldn't expect this.
