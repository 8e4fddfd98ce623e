# Reviews

## 2027-01-09, at 58b4030
One bug, of time and memory. I found no wrong answer.

### Bug: a rate converter and its way back, as one chain, takes minutes or runs out of memory
```stet
fn converter(up: Int, down: Int, taps: Int) -> Chain {
  in_series([upsample(up), filter(List.filled_by(taps, n => n + 1)), downsample(down)])
}

(there, back) = (converter(44_101, 44_100, 88_202), converter(44_100, 44_101, 88_202))
there.then(back).reduce().damage_report()
```

**The right answer** is `delay 3, gain 4.21e9, worst error 7.78e9, distortion 2.92e9, aliasing 1.30e9`, in seconds at most. Judging a round trip is what the package is for, and SPEC.md says that it reduces any arrangement to a small table. This one has 44,100 phases and 132,301 weights, and `there.reduce().then(back.reduce())` gives it in 0.1 s. README.md offers 44,100 to 44,101 Hz as a size that works, and says that `upsample(n)` needs memory for n rows.

**What it did:** it passed 8 GB in 6 s, with no answer and no `TooLarge`, and I stopped it. So did `in_series([upsample(44_101), downsample(44_100), upsample(44_100), downsample(44_101)])`, which has no filter at all.

Ordinary audio rates are slow too. Each row is `converter(up, down, taps)` and then `converter(down, up, taps)`. Where both ways finished, their reports agreed.

| There and back | up, down, taps | As one chain | As two tables |
|-|-|-|-|
| 44.1 and 48 kHz | 160, 147, 10,240 | 3 s, 180 MB | 0.04 s |
| 32 and 44.1 kHz | 441, 320, 28,224 | 23 s, 1 GB | 0.08 s |
| 44.1 and 192 kHz | 640, 147, 40,960 | 46 s, 700 MB | 0.11 s |
| 44.1 and 384 kHz | 1,280, 147, 81,920 | 174 s, 1.4 GB | 0.16 s |
| 4,000 and 4,001 Hz | 4,001, 4,000, 8,002 | 7 s, 3.8 GB | 0.01 s |
| 44,100 and 44,101 Hz | 44,101, 44,100, 88,202 | stopped at 8 GB | 0.11 s, 49 MB |

### For the owner to decide
README.md names each of these limits. I tried them, and they could hurt a user.
- **A small call can take all of the memory, with no failure to catch.** I stopped `delay(1_000_000_000_000).reduce().run_with_tail(samples([1]))` and `upsample(1_000_000_000).then(downsample(1_000_000_000)).reduce()` at 3 GB. I stopped the `split()` of a 44,100-sample hold at 6 GB, though its report takes 0.04 s. Should a caller be able to set a limit?
- **Weights as they're published can make running some 100 times slower.** On 10,000 16-bit samples, 1,000 weights of 16 digits and mixed exponents took 2.5 s, and 1,000 16-bit weights took 0.02 s. README.md says 60 times.
- **Shortening a whole bank's table hides its damage.** Daubechies 4 at 15 places is then "lossless, with a delay of 3", while the filters that would ship have a worst error of 4.54e-5. Only README.md warns of it.
- **Branches nested 300,000 deep panic** in `reduce`, which is a size that only generated chains would reach.

### What I tried
All of it went through a separate program that added the package, as README.md says to.
- About 12,000 random chains, against an independent model in Python's exact fractions, with weights and samples at the edges of 64 bits, ties and empty lists. I compared the three ways of running, tables of chains with tables of tables, printed equations, the count of multiplications as written, verdicts, peak sizes, reports and their rounding for print, and shortening at 0 to 1,000 places. All agreed.
- 120,000 odd texts for `Fraction.parse`, and 15,000 fractions for `to_float`, including those too small or too large for a float. All agreed.
- Delays and `downsample` factors up to 2^56 and a delay just past it, silent tables, tables that shortening makes silent, and weights of 1e9999 beside 1e-9999. Each was answered at once.
- For time: five-stage CIC filters of 1,024, a ten-level wavelet band, sums of coprime cycles, and thousands of different denominators. The wavelet's 13 million weights took 9 s, and the others under 2 s.
- README.md's four examples print what it says.
