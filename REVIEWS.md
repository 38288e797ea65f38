# Reviews

## 2027-01-09, after end slopes for shape-keeping curves (3e17a6d)

**No bug found.**

### What I tried
- About 41,000 random calls against a separate exact model in Python: every way to make a curve, arithmetic, calculus, joints, bounds and thinning. Curves went up to degree 7, with repeated and unclamped knots, and gaps from a billionth to 100,000.
- Among those, 3,200 rising, falling and split tables, with no end slope, one or both. `shape_keeping` gave the model's curve each time, and failed with `:turns_back` just where the model's cubic turns back. `smoothest` kept its end conditions, and reported its real miss.
- 6,000 more thinnings with many ties between error and tolerance. None panicked.
- 15,000 pairs of fractions of up to 9,000 bits, `to_float`, `to_fixed`, odd text for `parse`, and numbers on each side of the 1,024-bit limit.
- Eight kinds of 10,000-point table, among them noise, long pauses, clock times and 17-digit floats. Drawing, combining, areas and bounds took under 2 s, and thinning under 8 s.
- Both README examples, from a new project that added the package. They print what they say.

### For the owner to decide
README.md or NOTES.md names the first four, so I don't count them as bugs.

1. **A row that's entered twice puts a corner in a move, with no warning.** `smoothest` through (0, 0), (1, 100), (1, 100), (2, 100), (3, 250), with both slopes 0, arrives at 1 with a speed of 150 and leaves with -450/7. That's easy to get by joining two lists of waypoints, and `derivative` accepts the curve. Should two equal rows split a table, count as one, or be refused?
2. **A true sensitivity can be refused** (the open question in NOTES.md). If a sensor's last two readings round to the same value, as in (0, 0), (1, 90), (2, 100), (3, 100), an end slope of 0.1 fails with `:turns_back`. So does a steep start, as a slope of 5 on (0, 0), (1, 1), (4, 2), (9, 3). Refusing looks right to me, since no cubic could meet those slopes and keep its shape.
3. **A shape-keeping curve's `integral` can overflow on a very short table.** The README's "about 60" points is for six decimals. With 17-digit numbers, as a program prints its floats, it overflowed at 8 points. `integral_over` still works.
4. **Two slow cases that you've accepted reach minutes on modest tables.** Take the shape-keeping curve through (i, i mod 2). `thinned("0.9")` takes 53 s for 2,000 points and nearly 4 minutes for 4,000, where 0.99 or 0.75 takes half a second for 2,000. And `smoothest` with a tolerance of 0 takes over 5 minutes to report an overflow on 2,000 uneven points.
5. **Thinning a product is much slower than the README's 7 s for a cubic.** For a shape-keeping curve times a smoothest one, on 10,000 uneven points, it took 107 s. That still grows about in step with the knots.
