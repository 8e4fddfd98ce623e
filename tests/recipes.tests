// Random chains, and a model that says what they should give. The model works backward from one
// output sample, on a stream with no start or end, and shares only Fraction with the package.

import multirate { Chain, Fraction, delay, downsample, filter, in_parallel, upsample }
import random

pub type Recipe =
  | filter(List<Int>, Int)
  | delay(Int)
  | down(Int)
  | up(Int)
  | series(Recipe, Recipe)
  | branches(Recipe, Recipe)
  | difference(Recipe, Recipe)

pub fn random_recipe(edit rng: random.Rng, depth: Int = 3) -> Recipe {
  match rng.below(if depth == 0 { 4 } else { 12 }) {
    0 => :filter(List.filled_by(1 + rng.below(4), _ => rng.below(7) - 3), 1 + rng.below(4))
    1 => :delay(rng.below(4))
    2 => :down(1 + rng.below(3))
    3 => :up(1 + rng.below(3))
    4..=8 => :series(random_recipe(edit rng, depth - 1), random_recipe(edit rng, depth - 1))
    else => {
      left = random_recipe(edit rng, depth - 1)
      right = at_rate_of(left, random_recipe(edit rng, depth - 1))
      if rng.below(2) == 0 { :branches(left, right) } else { :difference(left, right) }
    }
  }
}

// Returns the recipe, followed by whatever rate change makes it match the target.
pub fn at_rate_of(target: Recipe, recipe: Recipe) -> Recipe {
  ((target_outputs, target_inputs), (outputs, inputs)) = (target.rate(), recipe.rate())
  (up, down) = lowest_terms(target_outputs * inputs, target_inputs * outputs)
  :series(recipe, :series(:up(up), :down(down)))
}

fn lowest_terms(a: Int, b: Int) -> (Int, Int) { (a / a.gcd(b), b / a.gcd(b)) }

pub fn Recipe.chain(self) -> Chain {
  match self {
    :filter(weights, over) => filter(weights, over)
    :delay(count) => delay(count)
    :down(factor) => downsample(factor)
    :up(factor) => upsample(factor)
    :series(first, second) => first.chain().then(second.chain())
    :branches(left, right) => in_parallel([left.chain(), right.chain()])
    :difference(left, right) => left.chain().minus(right.chain())
  }
}

// Returns so many outputs for so many inputs.
pub fn Recipe.rate(self) -> (Int, Int) {
  match self {
    :filter(_, _) | :delay(_) => (1, 1)
    :down(factor) => (1, factor)
    :up(factor) => (factor, 1)
    :series(first, second) => {
      ((a, b), (c, d)) = (first.rate(), second.rate())
      lowest_terms(a * c, b * d)
    }
    :branches(left, _) | :difference(left, _) => left.rate()
  }
}

// Only the filters in a recipe multiply, once for each weight that isn't 0.
pub fn Recipe.multiplications_per_input(self) -> Fraction {
  match self {
    :filter(weights, _) => Fraction(weights.count(weight => weight != 0))
    :delay(_) | :down(_) | :up(_) => Fraction(0)
    :series(first, second) => {
      (outputs, inputs) = first.rate()
      later = second.multiplications_per_input().mul(Fraction(outputs, inputs))
      first.multiplications_per_input().add(later)
    }
    :branches(left, right) | :difference(left, right) =>
      left.multiplications_per_input().add(right.multiplications_per_input())
  }
}

pub fn Recipe.expected(self, input: [Fraction]) -> List<Fraction> {
  (outputs, inputs) = @rate()
  List.filled_by((input.size * outputs).ceil_div(inputs), n => sample([self], input, n))
}

// Returns sample n of the input, once it has been through each of the recipes in turn.
fn sample(recipes: List<Recipe>, input: [Fraction], n: Int) -> Fraction {
  last = recipes.last() else return input.get(n) else Fraction(0)
  before = copy recipes[..recipes.size - 1]
  match last {
    :filter(weights, over) => {
      var total = Fraction(0)
      for lag, weight in weights {
        total = total.add(Fraction(weight, over).mul(sample(before, input, n - lag)))
      }

      total
    }
    :delay(count) => sample(before, input, n - count)
    :down(factor) => sample(before, input, n * factor)
    :up(factor) => if n % factor == 0 { sample(before, input, n / factor) } else { Fraction(0) }
    :series(first, second) => sample(before + [first, second], input, n)
    :branches(left, right) =>
      sample(before + [left], input, n).add(sample(before + [right], input, n))
    :difference(left, right) =>
      sample(before + [left], input, n).sub(sample(before + [right], input, n))
  }
}
