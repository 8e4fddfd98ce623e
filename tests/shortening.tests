import multirate {
  Chain, Fraction, Places, Polyphase, Tap, delay, downsample, filter, fraction_filter, identity,
  in_series, samples, upsample,
}
import random
import sim
import tasks
import ./helpers { band, exactly, exceeds, random_samples, size_of }
import ./measures { weights_of }
import ./recipes { random_recipe }

fn weights(table: Polyphase) -> Text { "{table.phases()[0].map(tap => tap.weight)}" }

fn shortened(chain: Chain, places: Places) -> Polyphase { chain.reduce().shortened(places) }

test "thirds become sixteenths, which run exactly, and the original keeps its thirds" {
  table = filter([1, 2, 1], over: 3).reduce()
  short = table.shortened(4)
  expect weights(short) == "[5/16, 11/16, 5/16]"
  expect short.run_with_tail(samples([16, 32])) == samples([5, 21, 27, 10])
  expect "{short.run_with_tail([Fraction(1, 7)])}" == "[5/112, 11/112, 5/112]"
  expect weights(table) == "[1/3, 2/3, 1/3]"
}

test "halves go away from 0" {
  expect weights(shortened(filter([3, -3, 5, -1], over: 8), 2)) == "[1/2, -1/2, 3/4, -1/4]"
}

test "a weight that's just short of a half goes toward 0" {
  almost = Fraction(1, 8).sub(exactly("1e-400"))
  chain = fraction_filter([almost, almost.neg(), almost.add(Fraction(1, 4))])
  expect "{shortened(chain, 2)}" == "y[k] = 1/4 x[k-2]"
}

test "at 0 places the weights are whole, and none is clipped" {
  chain = fraction_filter([Fraction(5, 2), Fraction(-7, 3), exactly("100000000000000000000.5")])
  expect weights(shortened(chain, 0)) == "[3, -2, 100000000000000000001]"
}

test "the table's weights are rounded, and not its stages'" {
  stage = filter([1, 2], over: 3)
  expect weights(stage.then(stage).reduce()) == "[1/9, 4/9, 4/9]"
  expect weights(shortened(stage.then(stage), 3)) == "[1/8, 1/2, 1/2]"
}

test "a converter keeps its rate, and can be compared with the original" {
  table = in_series([upsample(3), filter([1, 2, 3, 2, 1], over: 3), downsample(2)]).reduce()
  short = table.shortened(7)
  expect short.rate() == Fraction(3, 2)
  expect "{short}" == """
    y[3k] = 43/128 x[2k] + 85/128 x[2k-1]
    y[3k+1] = x[2k]
    y[3k+2] = 85/128 x[2k+1] + 43/128 x[2k]
    """

  change = table.minus(short).peak()
  expect (change.size, change.at) == (Fraction(1, 192), 2)
}

// Returns a band's two tables, each in 15 places.
fn shipped(published: [Fraction]) -> (Polyphase, Polyphase) {
  analysis = fraction_filter(published).then(downsample(2))
  synthesis = upsample(2).then(fraction_filter(published.reversed()))
  (shortened(analysis, 15), shortened(synthesis, 15))
}

test "Daubechies 4 as it ships is off by 5e-5" {
  (a, b) = (exactly("4.829629131445341e-1"), exactly("8.365163037378079e-1"))
  (c, d) = (exactly("2.241438680420134e-1"), exactly("-1.294095225512604e-1"))
  (low, high) = (shipped([a, b, c, d]), shipped([d, c.neg(), b, a.neg()]))
  expect low.0 == filter([15826, 27411, 7345, -4240], over: 32768).then(downsample(2)).reduce()
  expect "{low.0.then(low.1).plus(high.0.then(high.1)).damage_report()}"
    == "delay 3, gain 1.00e0, worst error 4.54e-5, distortion 3.61e-5, aliasing 0"

  // Shortening the whole bank would hide that.
  whole = [[a, b, c, d], [d, c.neg(), b, a.neg()]].map(
    taps => band(fraction_filter(taps), 2, fraction_filter(taps.reversed()))
  )
  expect shortened(whole[0].plus(whole[1]), 15).round_trip() == :lossless(3)
}

test "long delays cost nothing, and fine places aren't lost" {
  late = each(1_000_000_000_000, 1 << 56)
  third = exactly("393530540239137101141/1180591620717411303424")
  expect shortened(delay(late).then(filter([1], over: 3)), 70).phases()
    == [[Tap { offset: -late, weight: third }]]
}

test "a weight that becomes 0 has no tap, no cost and no tail" {
  short = shortened(filter([1, 100, -1, 50, 1], over: 100), 2)
  expect short == filter([0, 2, 0, 1], over: 2).reduce()
  expect short.multiplications_per_output() == Fraction(2)
  expect "{short.run_with_tail(samples([2]))}" == "[0, 2, 0, 1]"
}

test "a table whose weights all become 0 is silence, at the same rate" {
  (up, down) = each((1, 1), (3, 2), (4, 6), (1, 1 << 56))
  faint = in_series([downsample(down), upsample(up), filter([1, -1], over: 100)])
  expect shortened(faint, 3) == faint.then(filter([])).reduce()
}

test "phases that become alike are one phase, so a damaged round trip can become lossless" {
  uneven = delay(1).plus(band(identity(), 4, filter([1, -1], over: 1000))).reduce()
  expect uneven.outputs_per_cycle() == 4
  expect uneven.shortened(8) == delay(1).reduce()
  expect uneven.shortened(8).round_trip() == :lossless(1)
  expect uneven.shortened(9).round_trip() is :damaged(_)
}

test "weights that already fit stay as they are" {
  table = upsample(2).then(filter([3, -4, 16], over: 8)).reduce()
  expect table.shortened(each(3, 4, 63, 64, 1000)) == table
}

expect Places.of(-1) is none and Places.of(1001) is none
expect Places.of(0) == 0 and Places.of(1000) == 1000

test "any other number of places is the caller's mistake" {
  sim.allow_panics(1)
  (table, places) = (identity().reduce(), each(-1, 1001))
  expect tasks.isolated(() => table.shortened(places)) fails tasks.StopReport { .. }
}

// A slow model, which never divides. It builds the answer from its largest binary digit down,
// keeping each digit that leaves it no more than half a step beyond the weight.
fn nearest(weight: Fraction, places: Places) -> Fraction {
  var digits: List<Fraction> = [Fraction(1)]
  for _ in 0..places { digits.push(digits[digits.size - 1].mul(Fraction(1, 2))) }
  limit = size_of(weight).add(digits[places].mul(Fraction(1, 2)))
  while not exceeds(digits[0], limit) { digits.insert(0, digits[0].add(digits[0])) }

  var size = Fraction(0)
  for digit in digits {
    if not exceeds(size.add(digit), limit) { size = size.add(digit) }
  }

  if weight.numerator.negative { size.neg() } else { size }
}

test "a random chain's shortened table runs with the model's weights" (seed: u64) {
  var rng = random.new(seed)
  (chain, places) = (random_recipe(edit rng, 2).chain(), rng.below(5))
  short = shortened(chain, places)
  expect short.rate() == chain.rate

  input = random_samples(edit rng)
  exact = weights_of(chain)
  for n, output in short.run(input) {
    var total = Fraction(0)
    for m, sample in input { total = total.add(nearest(exact[n][m], places).mul(sample)) }
    expect output == total
  }
}

test "a shortened filter is == to one that's typed in from the model" (
  pairs: [(Int, u8)],
  places: Places,
) {
  exact = pairs.first_items(3).map(((above, below)) => Fraction(above, Int(below) + 1))
  typed_in = fraction_filter(exact.map(weight => nearest(weight, places)))
  expect shortened(fraction_filter(exact), places) == typed_in.reduce()
}
