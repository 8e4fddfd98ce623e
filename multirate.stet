// Chains of finite filters, delays and rate changes, with exact weights.

pub module

import ./fraction

pub type Fraction = fraction.Fraction
