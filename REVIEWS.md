# Reviews

## 2027-01-09, at 58b4030
One bug, of time and memory. I found no wrong answer.

### Bug: a rate converter and its way back, as one chain, takes minutes or runs out of memory
```stet
fn converter(up: Int, down: Int, taps: Int) -> Chain {
  in_series([upsample(up), filter(List.filled_by(taps, n => n + 1)), downsample(down)])
}

(there, back) = (converter(44_101, 44_100, 88_202), converter(44_100, 44_101, 88_202))
there.then(back).reduce().damage_report()
```

**The right answer** is `delay 3, gain 4.21e9, worst error 7.78e9, distortion 2.92e9, aliasing 1.30e9`, in seconds at most. Judging a round trip is what the package is for, and SPEC.md says that it reduces any arrangement to a small table. This one has 44,100 phases and 132,301 weights, and `there.reduce().then(back.reduce())` gives it in 0.1 s. README.md offers 44,100 to 44,101 Hz as a size that works, and says that `upsample(n)` needs memory for n rows.

**What it did:** it passed 8 GB in 6 s, with no answer and no `TooLarge`, and I stopped it. So did `in_series([upsample(44_101), downsample(44_100), upsample(44_100), downsample(44_101)])`, which has no filter at all.

Ordinary audio rates are slow too. Each row is `converter(up, down, taps)` and then `converter(down, up, taps)`. Where both ways finished, their reports agreed.

| There and back | up, down, taps | As one chain | As two tables |
|-|-|-|-|
| 44.1 and 48 kHz | 160, 147, 10,240 | 3 s, 180 MB | 0.04 s |
| 32 and 44.1 kHz | 441, 320, 28,224 | 23 s, 1 GB | 0.08 s |
| 44.1 and 192 kHz | 640, 147, 40,960 | 46 s, 700 MB | 0.11 s |
| 44.1 and 384 kHz | 1,280, 147, 81,920 | 174 s, 1.4 GB | 0.16 s |
| 4,000 and 4,001 Hz | 4,001, 4,000, 8,002 | 7 s, 3.8 GB | 0.01 s |
| 44,100 and 44,101 Hz | 44,101, 44,100, 88,202 | stopped at 8 GB | 0.11 s, 49 MB |

### For the owner to decide
README.md names each of these limits. I tried them, and they could hurt a user.
- **A small call can take all of the memory, with no failure to catch.** I stopped `delay(1_000_000_000_000).reduce().run_with_tail(samples([1]))` and `upsample(1_000_000_000).then(downsample(1_000_000_000)).reduce()` at 3 GB. I stopped the `split()` of a 44,100-sample hold at 6 GB, though its report takes 0.04 s. Should a caller be able to set a limit?
- **Weights as they're published can make running some 100 times slower.** On 10,000 16-bit samples, 1,000 weights of 16 digits and mixed exponents took 2.5 s, and 1,000 16-bit weights took 0.02 s. README.md says 60 times.
- **Shortening a whole bank's table hides its damage.** Daubechies 4 at 15 places is then "lossless, with a delay of 3", while the filters that would ship have a worst error of 4.54e-5. Only README.md warns of it.
- **Branches nested 300,000 deep panic** in `reduce`, which is a size that only generated chains would reach.

### What I tried
All of it went through a separate program that added the package, as README.md says to.
- About 12,000 random chains, against an independent model in Python's exact fractions, with weights and samples at the edges of 64 bits, ties and empty lists. I compared the three ways of running, tables of chains with tables of tables, printed equations, the count of multiplications as written, verdicts, peak sizes, reports and their rounding for print, and shortening at 0 to 1,000 places. All agreed.
- 120,000 odd texts for `Fraction.parse`, and 15,000 fractions for `to_float`, including those too small or too large for a float. All agreed.
- Delays and `downsample` factors up to 2^56 and a delay just past it, silent tables, tables that shortening makes silent, and weights of 1e9999 beside 1e-9999. Each was answered at once.
- For time: five-stage CIC filters of 1,024, a ten-level wavelet band, sums of coprime cycles, and thousands of different denominators. The wavelet's 13 million weights took 9 s, and the others under 2 s.
- README.md's four examples print what it says.

## 2027-01-09, at 715a730
A second look at the same code, so the bug above is still open. Two more bugs, of time and memory. I found no wrong answer.

### Bug 1: a converter whose phases each have a gain of exactly 1 runs out of memory, or takes minutes
This is a Lanczos converter, with each phase divided by its own sum. That's the usual way to keep a constant input constant.

```stet
import math { pi }

fn sinc(x: F64) -> F64 { if x == 0.0 { 1.0 } else { (pi * x).sin() / (pi * x) } }

fn lanczos(up: Int, down: Int, taps: Int, bits: Int) -> Chain {
  whole = List.filled_by(up * taps, n => {
    x = F64(n) / F64(up) - F64(taps / 2)
    (F64(1 << bits) * sinc(x) * sinc(x / F64(taps / 2))).round().to_int() else panic("it fits")
  })

  sums = List.filled_by(up, phase => List.filled_by(taps, k => whole[phase + k * up]).sum())
  weights = List.filled_by(up * taps, n => Fraction(whole[n], sums[n % up]))
  in_series([upsample(up), fraction_filter(weights), downsample(down)])
}

lanczos(44_101, 44_100, 6, 24).reduce()
```

**The right answer** is a table of 44,101 phases and 264,557 weights, none with more than 8 digits above or below its line, in seconds at most. SPEC.md says that any arrangement with exact weights reduces to a small table. README.md offers this rate change, with ten times as many weights, as taking a few seconds. Its Sizes warn that wide numbers slow a run, but not that they cost anything in `reduce`.

**What it did:** it passed 8 GB in 23 s, with no answer and no `TooLarge`, and I stopped it. `shortened` is no way around that, since it needs the table first.

Ordinary audio rates suffer too, with weights of about a float's precision. "Unscaled" is the same call with `1 << bits` in place of `sums[n % up]`. Each run is of 44,100 16-bit samples, which is one second of sound.

| Converter | up, down, taps, bits | `reduce` | Unscaled | `run` | Unscaled |
|-|-|-|-|-|-|
| 44.1 to 48 kHz | 160, 147, 64, 50 | 0.07 s | 0.005 s | 1 s | 0.02 s |
| 44.1 to 384 kHz | 1,280, 147, 64, 50 | 11 s, 780 MB | 0.08 s | 44 s | 0.13 s |
| 4,000 to 4,001 Hz | 4,001, 4,000, 6, 24 | 1.5 s, 180 MB | 0.02 s | 0.75 s | 0.015 s |
| 44,100 to 44,101 Hz | 44,101, 44,100, 6, 24 | stopped at 8 GB | 0.4 s, 68 MB | | 0.02 s |

The second row's run is 340 times slower, where README.md says some 60. With 16-digit decimal weights scaled the same way, a run from 32 to 44.1 kHz was some 1,900 times slower than with plain 16-bit ones.

### Bug 2: many short runs on a large table take minutes
```stet
ramp = filter(List.filled_by(64 * 44_101, n => n + 1))
table = in_series([upsample(44_101), ramp, downsample(44_100)]).reduce()
clip = samples(List.filled_by(256, n => n))
for _ in 0..5000 { _ = table.run(clip) }
```

**The right answer** takes about a second, as the same 1,280,000 samples do in one list. The table is the size that README.md offers. README.md also says that running allocates little more than its outputs need, when the numbers fit in machine integers, as these do.

**What it did:** the loop took 151 s, for 29 s of sound. Even `table.run([])` takes 33 ms, and `run_with_tail` takes about 60 ms a clip. With one weight changed to 2^63, which should make running slower, the loop took 5 s. With `2 * 44_101` weights, running a single sample allocated 4.4 MB. At 44.1 to 48 kHz the loss is too small to matter.

### For the owner to decide
- **Branches nested 100,000 deep panic in `run_stage_by_stage`,** which is right at the limit that README.md names. At 50,000 it works, and so does `round_trip`, even inside a task.
- **Building a chain from its far end is slow,** and README.md doesn't say so. `sum = branch.plus(sum)` 50,000 times took 8 s, where `in_parallel` takes 0.02 s for 100,000. Only generated chains would be that long.

### What I tried
All of it went through a separate program that added the package. `stet release` of that program passes.
- 10,000 random chains, against an independent model in Python's exact fractions, for what the first review didn't list: a peak's position and test input, both parts of a split, a report's exact fields and the worst error's test input, and that a verdict's test input gives the listed output, in order, and no copy of itself. They had many tied weights, delays up to 10^12, and banks that are lossless by design or have bands swapped, doubled or late. About 3,300 were lossless, and 1,100 needed two impulses. All agreed.
- The gcd that README.md says isn't proved: 31,662 pairs of fractions, with numbers of up to some 600,000 bits, against Python. They had Fibonacci pairs, large common factors and long runs of 0 and 1 bits. Parsing, the four operations, `==` and printing all agreed.
- One table run by 16 tasks at once gave each the same samples.
- For time: a Hilbert filter of 20,001 weights 1/n, a mean of a million samples, a cycle of 720,720, a million weights at lags that are multiples of 2^32, a filter in Horner's form 3,000 deep, and filters of 48,000 and 1,024 weights in series. Each call took under 3 s.
