# Notes

## Open questions about the spec
None.

## Rules that must always hold
1. The reduced form gives exactly the same samples as the chain that it came from.
2. A system is called lossless only if every input comes back unchanged, after the delay reported.
3. Any other system comes with a test input that doesn't come back, at any delay.
4. Branches or tables with different output rates are never added or subtracted, and those with the
   same rate are never refused for their rates.
5. Two systems are equal exactly when they give the same output for every input.
6. A weight is rounded only when the caller shortens a table. No sample or measure is ever rounded,
   except in a damage report's printing, and nothing overflows.
7. Running a reduced form never computes a sample that's thrown away, and over whole cycles takes no
   more multiplications than it reports. That counts products of a weight and a sample, and not
   putting the input over one denominator, or each output in lowest terms. The count is an average,
   so a list that ends partway through a cycle can take more for each output.
8. `run_with_tail` ends with the last output that any input of that length could make other than 0,
   or where `run` ends if that's later. So the output may end with zeros.
9. As written, a difference costs the same as the sum of the same branches.
10. Adding or subtracting two tables gives exactly the sum or difference of their outputs, for every
    input. The result is `==` to the table of the same sum or difference of chains.
11. No input between -1 and 1 gives an output beyond the peak, or an error beyond the worst error,
    and each test input reaches its value exactly.
12. The worst error is 0 exactly when the system is lossless, and then the two delays agree.
13. The steady part plus the aliasing part equals the system. The aliasing is 0 exactly when
    delaying any input by one sample only delays its output by one.
14. A printed worst error, distortion or aliasing is never smaller than the exact one.
15. Every weight of a table that's shortened to n places is a multiple of 1/2^n, and is within half
    of 1/2^n of the weight that it came from. Halves go away from 0, and nothing is clipped.
16. Shortening never changes the rate.

## Other rules
- Dropping samples keeps the first of each group, and inserting zeros puts them after each sample.
- Nothing looks ahead, so a delay can't be negative.
- A filter with no weights gives silence.
- Lossless means that the output is the input, later by a fixed number of samples. A gain other than
  1, or a change of rate, is damage, even if it could be undone.
- A weight of 1 counts as a multiplication, like any other that isn't 0. So a reduced delay costs 1
  per output.
- The output's length is the input's times the rate, rounded up, however the chain is arranged, and
  the tail follows rule 8. The input is silent before its first sample and after its last.
- The limits on memory, nesting and positions are those that README.md gives under Sizes. There's no
  limit for the caller to set, and there are no wider positions.
- Converters in series reduce in about the time and memory that joining their tables takes, however
  their stages are listed.
- A converter with a divisor for each phase reduces, runs, gives its peak and is shortened in a few
  times the time and memory of one with a single divisor, at most.
- A run, with its tail or without, costs what its own input and outputs need, however large the rest
  of the table is.
- The test input in a verdict of damage is one impulse, or two of heights 2 and 1 if each comes out
  whole alone.
- A chain whose rate isn't 1 is refused a split or a report for its rate, even if it's also too
  large to reduce.
- An exponent's leading zeros count toward its four digits, so "1e00001" isn't a number.
