# A map of core/

Callers only see ../splines.stet. A `Spline` there holds the same curve twice: as a `Piecewise`, which is evaluated and combined, and as a `BSpline`, the "form" of knots and coefficients that callers give and see.

A folder holds the parts or helpers of the file that it's named after. The exception is theory/, where nothing runs. A module's own tests are beside it, and those of the whole package are in ../tests. The scripts in ../test time large inputs.

## Numbers and polynomials
| File | What it holds |
|-|-|
| fraction.stet | Exact fractions: arithmetic, rounding, reading and writing |
| homogeneous.stet | The inner loops of polynomials, on whole numbers |
| polynomial.stet | One polynomial: its values, arithmetic, calculus and blossom |
| polynomial/hermite.stet | The cubic that has given values and slopes at two points |
| hull.stet | `Bounds`, and bounds on one polynomial |
| problem.stet | The refusals, their texts and the limit on a coefficient |

## Curves
| File | What it holds |
|-|-|
| piecewise.stet | A curve as a list of polynomials: making, evaluating and cutting it |
| piecewise/arithmetic.stet | Sums, differences and products |
| piecewise/calculus.stet | Derivatives, integrals and areas |
| piecewise/joints.stet | How smooth each joint is |
| bspline.stet | The B-spline form: its checks, its integral, and going to and from pieces. Inserting knots is `on_knots` |
| bounds.stet | Bounds on a curve over a stretch |

## Drawing through a table
| File | What it holds |
|-|-|
| table.stet | Reading and checking a table, and its polyline |
| shape.stet | The shape-keeping curve: what it promises, and drawing its pieces |
| shape/slopes.stet | Picking its slope at each point |
| shape/refusal.stet | Refusing a slope that would turn it back |
| smoothest.stet | The smoothest curve: what it promises, and measuring its miss |
| smoothest/exact.stet | Its coefficients with a tolerance of zero |
| smoothest/watch.stet | The exact curve's early report of an overflow |
| smoothest/rounded.stet | Its coefficients with a positive tolerance |
| smoothest/side.stet | What both ways share: one side's equations and coefficients |

## Thinning
| File | What it holds |
|-|-|
| thinning.stet | What thinning promises, and the bound on its error |
| thinning/search.stet | Which knots are tried, and in what order |
| thinning/removal.stet | The coefficients that are left when one knot goes |
| thinning/gauge.stet | Testing a trial against the original curve |
| thinning/chain.stet | A form that can lose a knot quickly |

No proof rests on the files in smoothest/ or thinning/, since the curves that they propose are measured afterward.

## theory/
These define the terms that claims are written in, and prove the lemmas that they need. A file whose name starts with a module's is a part of that module.

| File | What it defines or shows |
|-|-|
| ratio.stet | The rational numbers of claims |
| formula.stet | The polynomials of claims, and their derivatives |
| formula_blossoms.stet | A polynomial's blossom, or polar form |
| formula_de_boor.stet | What one step of de Boor's algorithm does to blossoms |
| cubic.stet | When a cubic never turns back |
| hermite_weights.stet | Why the Hermite cubic has its values and slopes |
| piecewise_lemmas.stet | Which piece holds at a point, and how smooth the curve is there |
| bspline_blossoms.stet | Why the pieces' blossoms are the B-spline coefficients |
| bspline_smoothness.stet | Why a B-spline is as smooth as its knots promise |
| bspline_more_knots.stet | Why a curve that has a form on some knots has one on more |
| bspline_running_totals.stet | Why running totals are an integral's coefficients |
| shape_is_kept.stet | Why the shape-keeping curve keeps its shape |
