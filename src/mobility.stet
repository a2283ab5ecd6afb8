// Finds the chains that drift or barely move.
//
// Cut a chain's ranks into stretches. Its *mobility* is the variance within its own stretches, over
// the sum of two others: the variance within an average chain's stretches, and that between the
// means of its own. So it's near 1 for a sound chain, however many others there are. Barely moving
// takes from the top of that fraction, and drifting adds to the bottom.
import math
import ../nuts { UnmixedChain }

const stretches = 10

// The stretches of a shorter chain would have a low mobility by chance.
const min_length = 100

const min_mobility = 0.5

// Finds every chain whose mobility is too low. The chains are of equal length.
pub fn find_low(parameter: Size, ranks: [List<F64>]) -> List<UnmixedChain> {
  if ranks[0].size < min_length { return [] }
  variances = ranks.map(chain => Variances.of(chain))
  usual = math.sum_of(variances, own => own.within) / F64(ranks.size)
  mobilities =
    variances.map(own => if own.within == 0.0 { 0.0 } else { own.within / (usual + own.between) })
  low_among(parameter, mobilities)
}

fn low_among(parameter: Size, mobilities: [F64]) -> List<UnmixedChain> {
  // The limit is written out again, so that a slip in the constant is caught.
  claim every chain, mobility in mobilities {
    (mobility < 0.5) == any low in result { low.chain == chain and low.mobility == mobility }
  }

  claim every low in result {
    low.mobility < 0.5 and mobilities.get(low.chain) == low.mobility
  }

  var found = List<UnmixedChain>()
  for chain, mobility in mobilities {
    if mobility < min_mobility { found.push(UnmixedChain { parameter, chain, mobility }) }
  }

  found
}

data Variances { within: F64, between: F64 }

fn Variances.of(chain: [F64]) -> Variances {
  var means = List<F64>(), within = 0.0
  for i in 0..stretches {
    stretch = chain[i * chain.size / stretches..(i + 1) * chain.size / stretches]
    means.push(mean_of(stretch))
    within += variance_of(stretch)
  }

  Variances { within: within / F64(stretches), between: variance_of(means) }
}

fn mean_of(values: [F64]) -> F64 { values.sum() / F64(values.size) }

fn variance_of(values: [F64]) -> F64 {
  mean = mean_of(values)
  math.sum_of(values, value => (value - mean).powi(2)) / F64(values.size - 1)
}
