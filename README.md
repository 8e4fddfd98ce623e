# multirate
This is a Stet package for filters that change the rate of a stream of samples. You put filters, delays and rate changes together, in series or in parallel, and it reduces them to one table. The table tells you whether a stream that's split into bands and rebuilt comes back unchanged, or how far off it is. It also decides whether two systems are equal, counts their multiplications, and runs without computing samples that would be dropped. Weights and samples are exact fractions of any size.

## Checking a filter bank
Add the package with `stet add DIR dsp/multirate`, where DIR is this folder. This program splits a stream into two bands at half the rate, and rebuilds it. Each example here is a whole program, and is followed by what it prints.

```stet
import dsp/multirate { downsample, filter, in_series, samples, upsample }

fn main() {
  low = in_series([filter([1, 1], over: 2), downsample(2), upsample(2), filter([1, 1])])
  high = in_series([filter([1, -1], over: 2), downsample(2), upsample(2), filter([-1, 1])])
  bank = low.plus(high).reduce()
  Console.print("{bank.round_trip()}")
  Console.print("{bank.run_with_tail(samples([3, 1, 4]))}")

  // One band alone isn't enough.
  Console.print("{low.round_trip()}")
  Console.print("{low.reduce()}")
}
```
```text
lossless, with a delay of 1
[0, 3, 1, 4]
damaged: the input [1] gives y[0] = 1/2, y[1] = 1/2
y[2k] = 1/2 x[2k] + 1/2 x[2k-1]
y[2k+1] = 1/2 x[2k] + 1/2 x[2k-1]
```

The last two lines are the low band's table, where x is the input and y is the output. demo/main.stet shows more.

- A **chain** is the stages as you wrote them, and its **rate** is its outputs per input.
- A chain treats its samples in a pattern that repeats, and one round of that is a **cycle**. Above, k counts cycles of two inputs and two outputs.
- Each output of a cycle is a **phase**. A **table** has one filter for each phase.
- At rate 1, a weight's **lag** is how many samples back it reads. The weight of x[2k-1] in y[2k+1] has a lag of 2.
- A system is **lossless** if its output is its input, later by a fixed number of samples. A gain other than 1, or a change of rate, is damage, even if it could be undone.

## Calls
| To make a `Chain` | What it does |
|-|-|
| `filter([1, 2, 1], over: 4)`, `fraction_filter(weights)` | A finite filter. The first weight is for the newest sample. |
| `delay(count)`, `identity()` | Passes samples on, late or at once. |
| `downsample(factor)` | Keeps the first of every `factor` samples. |
| `upsample(factor)` | Puts `factor - 1` zeros after every sample. |
| `a.then(b)`, `in_series(chains)` | Feeds each chain to the next. |
| `a.plus(b)`, `a.minus(b)`, `in_parallel(chains)` | Combines branches that share an input. Fails with `RateMismatch` if their rates differ. |

A chain has a `rate`, and `reduce()` gives its table, a `Polyphase`. Its `equals(other)`, `round_trip()`, `peak()`, `split()` and `damage_report()` reduce it for you. Its `run_stage_by_stage(input)` and `multiplications_per_output()` take it as written, and that count is of its filters' weights that aren't 0.

| On a `Polyphase` | What it gives |
|-|-|
| `run(input)` | `input.size * rate` outputs, rounded up. The input is silent before its first sample and after its last. |
| `run_with_tail(input)` | The same, continued to the last output that reads one of the input's samples. |
| `a == b` | Whether the two have the same rate, and the same output for every input. |
| `round_trip()` | `:lossless(delay)`, or `:damaged(damage)` with a test `input` and the samples of its `output` that aren't 0. |
| `peak()`, `split()`, `damage_report()`, `shortened(places)` | See the next two sections. |
| `multiplications_per_output()` | The weights that aren't 0, averaged over the phases. Even 1 and -1 count, so a reduced delay costs 1. A cascade of filters can cost less as written. |
| `phases()`, `outputs_per_cycle()`, `inputs_per_cycle`, `rate()` | The table itself. |
| `a.then(b)`, `a.plus(b)`, `a.minus(b)` | The table that combining their chains would give. A sum or difference fails by the same rules. |

Make samples with `samples([1, 2])`, `Fraction(3, 4)` or `Fraction.parse("0.75")`, which also reads "3/4" and "7.5e-1" exactly. An exponent has an `e` or `E`, an optional sign and one to four digits, and can't follow a number with a slash. A `Fraction` has `add`, `sub`, `mul`, `div`, `neg` and `to_float`.

A factor below 1, a negative delay, a number of places outside 0 to 1,000, a denominator of 0 or `in_parallel([])` is the caller's mistake, and panics. For a number that comes from outside, `Factor.of(n)` and `Places.of(n)` return none instead.

## Measuring damage
The verdict has no tolerance, so a bank whose weights were rounded for print is called damaged. Its report says how large the damage is, and of what kind. This judges the Daubechies 4 bank as it's published.

```stet
import dsp/multirate { Chain, Fraction, downsample, fraction_filter, in_series, upsample }

fn band(weights: [Fraction]) -> Chain {
  (analysis, synthesis) = (fraction_filter(weights), fraction_filter(weights.reversed()))
  in_series([analysis, downsample(2), upsample(2), synthesis])
}

fn main() {
  low = ["0.4829629131445341", "0.8365163037378079", "0.2241438680420134", "-0.1294095225512604"]
    .map(weight => Fraction.parse(weight) else panic("not a number"))
  high = [low[3], low[2].neg(), low[1], low[0].neg()]
  Console.print("{band(low).plus(band(high)).damage_report()}")
}
```
```text
delay 3, gain 1.00e0, worst error 6.91e-17, distortion 3.12e-17, aliasing 0
```

- **`peak()`** gives a `Peak`. Its `size` is the largest that an output can reach when every input sample is between -1 and 1, and `at` is the earliest output that can. Its test `input` reaches that size. It lists, by rising position, the samples that the output reads, each 1 or -1, and all others are 0. A silent system has size 0, position 0 and an empty list. To compare two systems of the same rate, take the peak of their difference.
- **`split()`** gives a `Split` of two tables. `steady` is a plain filter, whose weight at each lag is the average over the phases. `aliasing` is the system minus that.
- **`damage_report()`** gives a `DamageReport` with the fields below. At any rate but 1, it and `split` fail with `NotRateOne`, which holds the `rate`.

| Field | What it is |
|-|-|
| `delay`, `gain` | The lag and the signed value of the steady part's weight of largest size, or on a tie the one with the smallest lag. Both are 0 if the steady part is silent. |
| `worst_error` | The `Peak` of the system minus a pure delay of that length. The gain isn't divided out. |
| `distortion` | The sum of the sizes of the steady part's other weights. |
| `aliasing` | The size of the aliasing part's peak. |

Every value is exact, but a report prints three digits. The gain goes to the nearest, with halves away from 0, and the last three go up, so that damage never reads smaller than it is. Only an exact 0 prints as `0`.

## Shortening weights
`table.shortened(places: n)` gives the table that a chip or integer code would hold. Each of the table's weights becomes the nearest multiple of 1/2^n, with halves going away from 0, and nothing is clipped. The answer is a reduced table like any other, with the same rate, and its outputs aren't rounded. A weight that becomes 0 is left out, and the cycle gets shorter if its phases come to repeat.

A bank ships as separate filters, so shorten each one before you put the bank together and judge it. Shortening the whole bank's table would hide the damage: for Daubechies 4 at 15 places, that gives a pure delay.

```stet
import dsp/multirate { Fraction, Polyphase, downsample, fraction_filter, upsample }

fn shipped_band(weights: [Fraction]) -> Polyphase {
  analysis = fraction_filter(weights).then(downsample(2)).reduce()
  synthesis = upsample(2).then(fraction_filter(weights.reversed())).reduce()
  analysis.shortened(places: 15).then(synthesis.shortened(places: 15))
}

fn main() {
  low = ["0.4829629131445341", "0.8365163037378079", "0.2241438680420134", "-0.1294095225512604"]
    .map(weight => Fraction.parse(weight) else panic("not a number"))
  high = [low[3], low[2].neg(), low[1], low[0].neg()]
  Console.print("{shipped_band(low).plus(shipped_band(high)).damage_report()}")
}
```
```text
delay 3, gain 1.00e0, worst error 4.54e-5, distortion 3.61e-5, aliasing 0
```

## What's proved, and what's tested
The proofs measure a chain by the textbook definitions in signal.stet and meaning.stet, and proved.stet states the main ones. They cover every chain and input, but only say that an answer is right if you get one. A call may still fail with `TooLarge`, take very long or run out of memory. A sentence marked † is proved only if the `big` library's gcd is right. That has no proof, so it's tested against Euclid's algorithm, on numbers of up to some 10,000 bits.

These promises matter most, and are proved:
1. **The table gives exactly the chain's samples,** and `run` gives as many as the rate calls for.
2. **A chain that's called lossless gives back every input,** after the delay that's reported. Every lossless chain is called so.† A test input for damage gives the output that's reported, which isn't a copy of it at any delay.†
3. **Chains that are called equal have the same rate, and the same output for every input.** All such chains are called equal.†
4. **Branches with different rates are never added.** Those with the same rate always can be.†

These are proved too:
- **Combining.** Chains, and tables, compose, add and subtract what their parts do. Adding or subtracting tables fails with `RateMismatch` just when their rates differ. Combining two never fails with `TooLarge` if their cycles and delays are within 2^24 samples. A sum or difference of tables is `==` to the table of the chains' sum or difference.† `phases` and `rate` report a table truly.
- **Tails.** `run_with_tail` leaves out only zeros, and is never shorter than `run`. It goes further only as far as some input of that length could give a sample other than 0. It fails only if its output would pass 2^48 samples.
- **Work.** A run computes only the outputs that it returns, and over whole cycles multiplies a weight by a sample no more often than the table reports. It does so in machine integers whenever all the weights and samples fit in 64 bits, over the denominators that Sizes names. No other work is counted.
- **Peaks.** No input between -1 and 1 gives an output beyond the peak, or reaches it sooner, and the test input reaches it exactly. The same holds of the worst error. A chain whose worst error is 0 is lossless at the report's delay. Every lossless chain has a worst error of 0, at its own delay.†
- **Splits and reports.** The two parts, the delay and the gain are as described above, and `NotRateOne` comes just when the rate isn't 1. The parts add up to the table.† The aliasing is the aliasing part's peak, and is 0 exactly when delaying any input by one sample only delays its output by one.†
- **Shortening.** Each weight is rounded as described above, and the rate stays the same. No weight changes its sign, and one that was 0 stays 0. The answer is in reduced form.†
- **Fractions** add, subtract, multiply and divide exactly. Those with the same value are `==`.†

These are only tested, on random chains and worked examples:
- **Finishing.** Valid calls end and don't panic, even on deeply nested branches. That includes the search for a test input, which panics if it finds none. Beyond what's proved above, `TooLarge` comes only as Limits says.
- **Cost.** The tests limit the steps or the memory of runs, long filters, long delays, reports, lattices and converters. The times under Sizes are measured by hand.
- **Details of the measures.** These are a report's distortion, the order of a verdict's output, and that a peak's test input lists no sample that its output doesn't read.
- **The rest.** That's `run_stage_by_stage`, a chain's count of multiplications as written, `to_float`, parsing and printing, including how a report is rounded.

It's checked on every call, and not proved, that cancelling a common factor leaves no remainder, and that a peak's positions and a report's delay aren't negative.

## Sizes
These times were measured on one machine, most of them by bench/main.stet.

| Job | Time |
|-|-|
| Converting a million 16-bit samples from 44.1 to 48 kHz, at 64 weights per output | 0.4 s |
| Reducing a converter from 44,100 to 44,101 Hz, which has 2.8 million weights | 1.5 s, and 800 MB |
| Running 5,000 clips of 256 samples through that | 0.3 s |
| Shortening it to 15 places, or to 1,000 | 0.3 s, or 0.7 s |
| The peak of a table that large, or its report | 0.05 s, or 2 s |
| Reducing 44,100 to 44,101 Hz and back, at 2 weights per output each way | 0.15 s |
| Reducing 44,100 to 44,101 Hz at 6 weights per output, with each phase divided by its own sum | 0.1 s |
| Reducing 44.1 to 384 kHz at 64 such weights of 15 digits, and running a second of sound | 0.2 s |

### Keeping it quick
- **Keep numbers within 64 bits.** A run, with its tail or without, costs what its own input and outputs need, however large the table is. It's quickest, and allocates little more than its outputs, when each phase's weights fit in 64 bits over that phase's denominator, and so do the samples and their common denominator. Wider weights slow their phase 60 to 100 times at 80 bits, and more as they grow. Wider samples slow the whole run about as much. A sum that outgrows 128 bits slows just that output.
- **Converters in series** reduce in about the time and memory of joining their tables, however you group their stages. A converter is any upsamplings, at most one filter or sum of branches, and then any downsamplings, with delays and gains anywhere. After an earlier converter, two orders are slow. For either, reduce each converter and join the tables, as in `there.reduce().then(back.reduce())`.
  - One is an upsampling with two filters before its downsampling. From 44.1 to 192 kHz and back takes a minute, and 44,100 to 44,101 Hz runs out of memory. You can also write the two filters as one.
  - The other is an upsampling whose downsamplings are inside the branches that follow it. From 44,100 to 44,101 Hz and back runs out of 5 GB, where joining the tables takes 0.2 s.
- **Keep a filter that has a divisor for each phase with its upsampling,** in the same chain or branch, with only delays and gains between. Then it reduces, runs, gives its peak and is shortened in at most a few times the time and memory of one with a single divisor. By itself it needs a denominator as long as all the divisors together, and with 44,101 of them it runs out of memory. `split` and `damage_report` always need such numbers, and a split has one in each aliasing weight. A report on two such converters, to 44,101 Hz and back, takes half a minute.
- **Use few stages and branches,** since each rebuilds the table so far. A filter that's written as 10,000 branches takes seconds to reduce.
- **Build a long chain from its start,** as in `sum = sum.plus(branch)` and `chain = chain.then(stage)`, or use `in_parallel` and `in_series`. For 50,000 branches, `sum = branch.plus(sum)` takes 7 s in place of 0.01 s.
- **Build a lattice on tables.** A chain that's used twice is copied, so a lattice of chains doubles with each step. This one takes 1 ms.

```stet
import dsp/multirate { delay, filter, identity }

fn main() {
  var upper = identity().reduce(), lower = delay(1).reduce()
  for i in 1..=32 {
    k = filter([1], over: i + 1).reduce()
    late = if i == 1 { lower } else { lower.then(delay(2).reduce()) }
    (upper, lower) = (upper.minus(late.then(k)), late.plus(upper.then(k)))
  }

  Console.print("{upper.multiplications_per_output()}")
}
```
```text
64
```

### Limits
- **Memory.** Running out stops the program, so set your own limit on a factor or a delay that comes from outside. `upsample(n)` needs n phases, at some 25 bytes each. After a table of p phases it needs p × n, unless it starts a converter that ends with a downsampling. A sum needs every phase of its branches' common cycle. A split's aliasing part can have a weight for each phase at each lag, which is n² for holding a sample n times, but a report doesn't build it. Long delays and large `downsample` factors cost nothing, except that `run_with_tail` lists every sample of a delay.
- **Nesting.** Every call works on branches that are nested 50,000 deep. Deeper ones may overflow the stack, which panics, and `run_stage_by_stage` does so before 90,000.
- **`TooLarge`.** A call fails with it if a position passes 2^56, or a list would pass 2^48 items. That includes positions between stages, though a converter is refused only if it's too large both as one table and with its stages joined in turn. It includes the positions of a peak's output and test input, and in `split` and `damage_report` the lag of any weight. In `round_trip` it includes the response to any impulse of the first cycle or at the start of the next, even if the answer itself would fit. On a table, that's proved to be the only way that `round_trip` fails.
