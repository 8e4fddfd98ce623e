# Notes

## Open questions about the spec
None.

## Rules that must always hold
1. The reduced form gives exactly the same samples as the chain that it came from.
2. A system is called lossless exactly when every input comes back unchanged, after the delay
   reported. That's also exactly when its worst error is 0, and then the two delays agree. Any other
   system comes with a test input that doesn't come back, at any delay.
3. Two systems are equal exactly when they have the same rate, and give the same output for every
   input.
4. Branches or tables are refused for their rates exactly when their output rates differ. Otherwise
   adding or subtracting them gives exactly the sum or difference of their outputs, and the sum or
   difference of two tables is `==` to the table of the same sum or difference of chains.
5. A weight is rounded only when the caller shortens a table. Shortened to n places, each is a
   multiple of 1/2^n, and is within half of 1/2^n of the weight that it came from. Halves go away
   from 0, nothing is clipped, and the rate never changes.
6. Nothing overflows, and no sample or measure is ever rounded, except in a damage report's
   printing. A printed worst error, distortion or aliasing is never smaller than the exact one.
7. Running a reduced form never computes a sample that's thrown away, and over whole cycles takes no
   more multiplications than it reports. That counts products of a weight and a sample, and not
   putting the input over one denominator, or each output in lowest terms. The count is an average,
   so a list that ends partway through a cycle can take more for each output.
8. As written, a difference costs the same as the sum of the same branches.
9. `run_with_tail` ends with the last output that any input of that length could make other than 0,
   or where `run` ends if that's later. So the output may end with zeros.
10. No input between -1 and 1 gives an output beyond the peak, or an error beyond the worst error,
    and each test input reaches its value exactly.
11. The steady part plus the aliasing part equals the system. The aliasing is 0 exactly when
    delaying any input by one sample only delays its output by one.

## Other rules
- A filter with no weights gives silence.
- The test input in a verdict of damage is one impulse, or two of heights 2 and 1 if each comes out
  whole alone.
- A chain whose rate isn't 1 is refused a split or a report for its rate, even if it's also too
  large to reduce.
- An exponent's leading zeros count toward its four digits, so "1e00001" isn't a number.
