# Notes

## Open questions about the spec
- **Is a change of volume lossless?** Taken as no. "Lossless up to a delay" means that the output is
  the input, later by a fixed number of samples. A gain of 2 or -1, or `upsample(2)` alone, could be
  undone, but is reported as damage.
- **Is multiplying by 1 a multiplication?** Taken as yes. Every weight that isn't 0 counts, since
  that's the work that running a table does. So a reduced delay costs 1 per output.
- **Is subtracting a branch a multiplication?** Taken as yes, in the count for a chain as written,
  since `minus` scales the branch by -1. So `identity().minus(delay(1))` costs 1, and `plus` costs 0.
- **Which multiplications does rule 7 count?** Taken as those of a weight by a sample, over whole
  cycles. The count is an average, so a list that ends partway through a cycle can take more for each
  output. Putting the input over one denominator, and each output in lowest terms, isn't counted.
- **How long is the output for a finite list?** Taken as the input's length times the rate, rounded
  up, however the chain is arranged. The input is silent before its first sample and after its last.
- **Where does `run_with_tail` stop?** Taken as rule 8. The length depends on the input's length and
  not on its values, so the output may end with zeros.
- **How large an arrangement is "any arrangement"?** Taken as what README.md gives under Sizes.
  - A lattice that reuses its chains doubles with each step. A `plus` on tables would avoid that.
  - `upsample(1 << 40)` runs out of memory, and very deep nesting overflows the stack. A limit that
    the caller sets could turn both into failures.
  - `delay(1 << 56).then(filter([2]))` reduces, but its round trip is `TooLarge`, because an impulse
    that the verdict doesn't need lands past 2^56. Wider positions would give it a verdict.

## Rules that must always hold
1. The reduced form gives exactly the same samples as the chain that it came from.
2. A system is called lossless only if every input comes back unchanged, after the delay reported.
3. Any other system comes with a test input that doesn't come back, at any delay.
4. Branches with different output rates are never added, and branches with the same rate always can be.
5. Two systems are equal exactly when they give the same output for every input.
6. No weight or sample is ever rounded, and none overflows.
7. Running a reduced form never computes a sample that's thrown away, and over whole cycles takes no
   more multiplications than it reports.
8. `run_with_tail` ends with the last output that any input of that length could make other than 0,
   or where `run` ends if that's later.

## Other rules
- Dropping samples keeps the first of each group, and inserting zeros puts them after each sample.
- Nothing looks ahead, so a delay can't be negative.
- A filter with no weights gives silence.
- A system that changes the rate is never lossless.
- A test input for damage is one impulse, or two of heights 2 and 1 if each comes out whole alone.
