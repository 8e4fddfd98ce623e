# multirate
A Stet package for filters that change rate. Compose finite filters, delays, sample dropping and zero insertion, in series or in parallel. The package reduces the arrangement to a table with one filter for each phase of its cycle. The table decides equality, counts multiplications, runs without computing dropped samples, and says whether a round trip is lossless, or how far it is from that. Weights and samples are exact fractions of any size.

Add it with `stet add DIR dsp/multirate`, where DIR is this folder. Then:

```stet
import dsp/multirate { downsample, filter, in_series, samples, upsample }

fn main() {
  // Split a stream into two bands at half the rate, and rebuild it.
  low = in_series([filter([1, 1], over: 2), downsample(2), upsample(2), filter([1, 1])])
  high = in_series([filter([1, -1], over: 2), downsample(2), upsample(2), filter([-1, 1])])
  bank = low.plus(high).reduce()

  Console.print("{bank.round_trip()}")  // lossless, with a delay of 1
  Console.print("{bank.run_with_tail(samples([3, 1, 4]))}")  // [0, 3, 1, 4]
  Console.print("{low.round_trip()}")  // damaged: the input [1] gives y[0] = 1/2, y[1] = 1/2
  Console.print("{low.reduce()}")
  // y[2k] = 1/2 x[2k] + 1/2 x[2k-1]
  // y[2k+1] = 1/2 x[2k] + 1/2 x[2k-1]
}
```

demo/main.stet has more. Build it with `stet build demo/main.stet -o tmp/demo`.

## Calls
| To make a `Chain` | What it does |
|-|-|
| `filter([1, 2, 1], over: 4)`, `fraction_filter(weights)` | A finite filter. The first weight is for the newest sample. |
| `delay(count)`, `identity()` | Passes samples on, late or at once. |
| `downsample(factor)` | Keeps the first of every `factor` samples. |
| `upsample(factor)` | Puts `factor - 1` zeros after every sample. |
| `a.then(b)`, `in_series(chains)` | Feeds each chain to the next. |
| `a.plus(b)`, `a.minus(b)`, `in_parallel(chains)` | Combines branches that share an input. Fails with `RateMismatch` if their rates differ. |

A chain has a `rate`, in outputs per input, and `reduce()` turns it into a `Polyphase`. It also has `equals(other)`, `round_trip()`, `peak()`, `split()` and `damage_report()`, which reduce it for you, and `run_stage_by_stage(input)` and `multiplications_per_output()`, which take it as written. That count is of the filters' weights that aren't 0, so `minus` costs what `plus` does, and a `filter([-1])` costs 1.

| On a `Polyphase` | What it gives |
|-|-|
| `run(input)` | The output, which has `input.size * rate` samples, rounded up. |
| `run_with_tail(input)` | The same, continued to the last output that reads one of the input's samples. All that would follow is 0. |
| `a == b` | Whether the two have the same rate, and the same output for every input. |
| `round_trip()` | `:lossless(delay)`, or `:damaged(damage)` with a test `input` and the samples of its `output` that aren't 0. |
| `peak()`, `split()`, `damage_report()` | See Measuring damage, below. |
| `shortened(places)` | A new table with its weights in fixed point. See Shortening weights, below. |
| `multiplications_per_output()` | The weights that aren't 0, averaged over the phases. A cascade of filters can cost less as written. |
| `phases()`, `outputs_per_cycle()`, `inputs_per_cycle`, `rate()` | The table itself. Printing it gives an equation for each phase. |
| `a.then(b)` | Two tables in series. |
| `a.plus(b)`, `a.minus(b)` | The sum or difference of two tables, whatever their cycles. It's `==` to the table of the same sum or difference of chains, and fails with `RateMismatch` or `TooLarge` by the same rules. |

Make samples with `samples([1, 2])`, `Fraction(3, 4)` or `Fraction.parse("0.75")`, which also reads "3/4" and "7.5e-1" exactly. An exponent has an `e` or `E`, an optional sign and one to four digits, and can't follow a number with a slash. A `Fraction` has `add`, `sub`, `mul`, `div`, `neg` and `to_float`.

## Measuring damage
A bank whose weights were rounded for print is called damaged, since the verdict has no tolerance. Its report says how large the damage is, and of what kind. To compare any two systems of the same rate, take the peak of their difference.

```stet
import dsp/multirate { Chain, Fraction, downsample, filter, fraction_filter, in_series, upsample }

fn published(weights: [Str]) -> List<Fraction> {
  weights.map(weight => Fraction.parse(weight) else panic("not a number"))
}

fn band(weights: [Fraction]) -> Chain {
  (analysis, synthesis) = (fraction_filter(weights), fraction_filter(weights.reversed()))
  in_series([analysis, downsample(2), upsample(2), synthesis])
}

fn main() {
  // Judge the Daubechies 4 bank, as it's published.
  low = published([
    "4.829629131445341e-1", "8.365163037378079e-1", "2.241438680420134e-1", "-1.294095225512604e-1",
  ])

  high = [low[3], low[2].neg(), low[1], low[0].neg()]
  Console.print("{band(low).plus(band(high)).damage_report()}")
  // delay 3, gain 1.00e0, worst error 6.91e-17, distortion 3.12e-17, aliasing 0

  // Find the most that shortening a converter's weights can change its output.
  converter = in_series([upsample(3), filter([1, 2, 3, 2, 1], over: 3), downsample(2)]).reduce()
  change = converter.minus(converter.shortened(places: 7)).peak()
  Console.print("{change.size} at output {change.at}")  // 1/192 at output 2
}
```

- **`peak()`** gives a `Peak`, at any rate. Its `size` is the largest that an output can reach when every input sample is between -1 and 1, and `at` is the earliest output that can. Its test `input` makes that output exactly `size`. It lists, by rising position, the samples that the output reads, each 1 or -1, and all others are 0. A silent system has size 0, position 0 and an empty list.
- **`split()`** gives a `Split` of two tables. `steady` is a plain filter, whose weight at each lag is the average over the phases of the cycle. `aliasing` is the system minus that.
- **`damage_report()`** gives a `DamageReport`:

| Field | What it is |
|-|-|
| `delay`, `gain` | The lag and the signed value of the steady part's weight of largest size, or on a tie the one with the smallest lag. Both are 0 if the steady part is silent. |
| `worst_error` | The `Peak` of the system minus a pure delay of that length. The gain isn't divided out. |
| `distortion` | The sum of the sizes of the steady part's other weights. |
| `aliasing` | The size of the aliasing part's peak. |

Every value is exact, and only printing a report rounds, to three digits. The gain goes to the nearest, with halves away from 0, and the last three go up, so that damage never reads smaller than it is. Only an exact 0 prints as `0`.

At any rate but 1, `split` and `damage_report` fail with `NotRateOne`, which holds the `rate`.

## Shortening weights
`table.shortened(places: n)` gives the table that a chip or integer code would hold. Each weight becomes the nearest multiple of 1/2^n, with halves going away from 0, and nothing is clipped. n is from 0 to 1,000. It's the table's weights that are rounded, and not its stages', so reduce a chain first.

The answer is a table like any other, with the same rate. Running it is exact, and its outputs aren't rounded. It's in reduced form too, so a weight that becomes 0 has no tap, the cycle gets shorter if its phases come to repeat, and `phases()` gives each weight in lowest terms.

A bank ships as separate filters, so shorten each one before you put the bank together and judge it. Shortening the whole bank's table would hide the damage: for Daubechies 4 at 15 places, that gives a pure delay. With `published` and the imports from above:

```stet
fn shipped_band(weights: [Fraction]) -> multirate.Polyphase {
  analysis = fraction_filter(weights).then(downsample(2)).reduce()
  synthesis = upsample(2).then(fraction_filter(weights.reversed())).reduce()
  analysis.shortened(places: 15).then(synthesis.shortened(places: 15))
}

fn main() {
  low = published([
    "4.829629131445341e-1", "8.365163037378079e-1", "2.241438680420134e-1", "-1.294095225512604e-1",
  ])

  high = [low[3], low[2].neg(), low[1], low[0].neg()]
  Console.print("{shipped_band(low).plus(shipped_band(high)).damage_report()}")
  // delay 3, gain 1.00e0, worst error 4.54e-5, distortion 3.61e-5, aliasing 0
}
```

## Sizes
These times were measured on one machine, most of them by bench/main.stet.

| Job | Time |
|-|-|
| Converting a million 16-bit samples from 44.1 to 48 kHz, at 64 weights per output | 0.4 s |
| Reducing a converter from 44,100 to 44,101 Hz, which has 2.8 million weights | 1.5 s, and 800 MB |
| Running 5,000 clips of 256 samples through that, with their tails or without | 0.3 s |
| Shortening it to 15 places, or to 1,000 | 0.3 s, or 0.7 s |
| The peak of a table that large, or its report | 0.05 s, or 2 s |
| Reducing a chain from 44,100 to 44,101 Hz and back, at 2 weights per output each way | 0.15 s |
| Reducing 44,100 to 44,101 Hz at 6 weights per output, with each phase divided by its own sum | 0.1 s |
| Reducing 44.1 to 384 kHz at 64 such weights of 15 digits, and running a second of sound | 0.2 s |
| The lattice below | 1 ms |

- **Running.** A run costs what its own input and outputs need, however large the rest of the table is. It's quickest when each phase's weights, over that phase's own denominator, fit in 64 bits, and so do the samples over a common one. Then it allocates little more than its outputs and a machine integer for each input sample. A phase with wider weights is 60 to 100 times slower at 80 bits, and slower still as they grow. Wider samples slow the whole run about as much. A sum that outgrows 128 bits slows just that one output.
- **Converters in series** reduce in about the time and memory of joining their tables, whether you join them whole or list their stages. A converter here is any upsamplings, at most one filter or sum of branches, and then any downsamplings, with delays and gains anywhere among them. An upsampling with two filters before the next downsampling is slow after an earlier converter, since it multiplies the phases of the table so far: from 44.1 to 192 kHz and back takes a minute that way, and 44,100 to 44,101 Hz runs out of memory. Write the two filters as one, or reduce each converter and join the tables, as in `there.reduce().then(back.reduce())`.
- **A divisor for each phase** costs about what one for them all does, if the filter follows its upsampling in the same chain, with only delays and gains between. Such a filter by itself, or alone in a branch, is one phase whose denominator is as long as all the divisors put together, and with 44,101 of them it runs out of memory. So reduce it together with its upsampling, and give each branch its own. An average over all those phases needs numbers that long too, so `damage_report` and `split` stay slow. A report on two such converters, from 44,100 to 44,101 Hz and back, takes half a minute, and the aliasing part of a split needs memory for such a number in each of its weights.
- **Memory.** A table has a row for each phase. `upsample(n)` needs memory for n rows while it's reduced, at some 25 bytes each. After a table of p phases it needs p × n, unless it starts a converter that ends with a downsampling. Sums of branches need a row for each phase of their common cycle. The aliasing part of a `split` can have a weight for each phase at each of the system's lags, which is n² for holding a sample n times. A report doesn't build it. Long delays and large `downsample` factors cost nothing in a table, but `run_with_tail` lists every sample of a delay. Running out of memory stops the program, so set your own limit on a factor or a delay that comes from outside.
- **`TooLarge`.** A call fails with it if a position passes 2^56, or a list would pass 2^48 items. That includes positions between stages, though a converter is refused only if it's too large both as one table and with its stages joined in turn. In `round_trip` it includes the response to any impulse of the first cycle or at the start of the next, even if the answer itself would fit. It also includes the positions of a peak's output and test input, and in `split` and `damage_report` the lag of any weight.
- **Many stages or branches.** Each one rebuilds the table so far. A filter that's written as 10,000 branches takes seconds to reduce, and `filter` is far quicker.
- **Build a long chain from its start.** Write `sum = sum.plus(branch)` and `chain = chain.then(stage)`, or use `in_parallel` and `in_series`. The other way round, as in `sum = branch.plus(sum)`, moves all that's been built at each step. For 50,000 branches that takes 7 s in place of 0.01 s.
- **Nesting.** Every call works on branches that are nested 50,000 deep. Deeper ones may overflow the stack, which panics, and `run_stage_by_stage` does so before 90,000.
- **Lattices.** A chain that's used twice is copied, so a lattice of chains doubles in size with each step. Write it on tables, which stay as small as the filters that they stand for:

```stet
import dsp/multirate { delay, filter, identity }

fn main() {
  var upper = identity().reduce(), lower = delay(1).reduce()
  for i in 1..=32 {
    k = filter([1], over: i + 1).reduce()
    late = if i == 1 { lower } else { lower.then(delay(2).reduce()) }
    (upper, lower) = (upper.minus(late.then(k)), late.plus(upper.then(k)))
  }

  Console.print("{upper.multiplications_per_output()}")  // 64
}
```

## What's proved, and what's tested
The proofs measure a chain by the textbook definitions in signal.stet and meaning.stet. They cover every chain and input, but only say that an answer is right if you get one. A call may fail with `TooLarge` instead, except where a line below rules that out. No proof limits time or memory, so even a call that can't fail with `TooLarge` may take very long, or run out of memory.

**Proved**
- Reducing a chain and running the table gives exactly the chain's samples, with nothing rounded, and `run` gives as many as the rate calls for (proved.stet).
- `run_with_tail` leaves out only zeros, and is never shorter than `run`. It goes further than `run` only as far as some input of that length could give a sample other than 0 (proved.stet).
- `then`, `plus`, `minus`, `in_series` and `in_parallel` compose, add and subtract what their parts do. Fractions add, subtract, multiply and divide exactly.
- A chain that's called lossless gives back every input unchanged, after the delay that's reported.
- Chains that are called equal have the same rate, and the same output for every input.
- Branches with different rates are never added.
- Adding or subtracting two tables gives exactly the sum or difference of their outputs. It fails with `RateMismatch` just when their rates differ, and the failure holds the two rates in order.
- No input between -1 and 1 gives an output beyond the peak, or reaches it before its position. The test input is 1s and -1s by rising position, and makes that output exactly the peak. The same holds of the worst error, for the output minus the input at the report's delay.
- A chain whose worst error is 0 gives back every input unchanged, after the report's delay.
- A table's steady part is a plain filter of its average weights, and the aliasing part's weights are the table's minus those. Its report's gain is the average weight of largest size, and its delay is the smallest lag that has one.
- `split` and `damage_report` fail with `NotRateOne` just when the rate isn't 1, and the failure holds the rate.
- Each weight of a shortened table is a multiple of 1/2^n, within half of 1/2^n of the weight that it came from, and a half goes away from 0. The rate stays the same. No weight changes its sign, though it may become 0, and one that was 0 stays 0.
- `phases` lists the weights that the table runs with, a reduced chain's `rate()` is the chain's, and `samples` keeps each number as it is.
- Putting two tables in series, or adding or subtracting them, never fails with `TooLarge` if their cycles and delays are within 2^24 samples.
- On a table, `run_with_tail` fails only if its output would pass 2^48 samples. `round_trip` fails only if an impulse in the first cycle, or at the start of the next, comes out past position 2^56.
- `run` and `run_with_tail` compute just as many outputs as they return. Over whole cycles, they multiply a weight by a sample no more often than the table's `multiplications_per_output()` says.
- They multiply in machine integers whenever the numbers fit in 64 bits. With each phase's weights over one denominator and all the samples over another, that means every numerator, and the samples' denominator.

Those last two count calls of the functions that add up an output and that multiply a weight by a sample (polyphase/work.stet), and no other work.

**Proved, if the `big` library's gcd is right.** That function has no proof, so integers.tests compares it with Euclid's algorithm, on numbers of up to some 10,000 bits.
- Chains with the same rate, and the same output for every input, are called equal, however long their cycles or large their weights.
- Every lossless chain is called lossless.
- A test input for damage gives the output that's reported, and that isn't a copy of it at any delay.
- Branches with the same rate can always be added or subtracted.
- The sum or difference of two chains' tables is `==` to the table of the chains' sum or difference (proved.stet).
- Every lossless chain has a worst error of 0, and its report has the same delay.
- A chain's steady part plus its aliasing part is `==` to its table (proved.stet).
- A report's aliasing is the size of the aliasing part's peak. That's 0 exactly when delaying any input by one sample only delays its output by one (proved.stet).
- A shortened table has the shortest cycle and is in lowest terms, as a reduced chain's is, which is the form that `==` and `round_trip` rely on.
- Fractions are in lowest terms, so those with the same value are `==`.

**Only tested,** on random chains and worked examples
- That a whole chain is refused with `TooLarge` only for huge delays and factors, and that valid calls end and don't panic. That includes the search for a test input, which panics if it finds none.
- That a sum of larger tables is `TooLarge` by the same rule as a sum of chains (tests/sums.tests).
- That a long lattice can be built on tables (tests/lattices.tests).
- That the output for a verdict's test input is listed in order.
- A report's distortion, and that a peak's test input lists no sample that its output doesn't read (tests/measures.tests has the model).
- That a peak, a split or a report is `TooLarge` only as Sizes says, and that a report takes no time for long delays or a large aliasing part.
- That shortening takes no time for long delays (tests/shortening.tests).
- That running allocates as Sizes says (tests/work.tests), and that a short run costs little on a large table (tests/clips.tests and test/clips.stet).
- That converters in series cost about what joining their tables does, and that a chain isn't `TooLarge` if its stages fit when they're joined in turn (tests/converters.tests).
- That a divisor for each phase costs about what one for them all does (tests/gains.tests).
- That every call works on branches that are nested 50,000 deep (tests/nesting.tests).
- That a long filter takes no time for inserted zeros, or for the silence around its input (tests/speed.tests).
- A chain's count of multiplications as written, and so that a difference costs the same as a sum.
- `run_stage_by_stage`, `to_float`, printing and parsing. That includes how a report is rounded for print, and exponents.

The times under Sizes are measured by hand. The only one that's checked is that the clips take under ten times as long as one list.

**Checked on every call:** cancelling a common factor leaves no remainder, and a peak's positions and a report's delay aren't negative. A factor below 1, a negative delay, a number of places outside 0 to 1,000, a denominator of 0 or `in_parallel([])` is the caller's mistake, and panics. For a factor or a number of places that comes from outside, `Factor.of(n)` or `Places.of(n)` returns none instead.
