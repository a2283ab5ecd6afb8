// Finds a chain whose values lie apart from those of all the others.
//
// Pair each of a chain's values with each value of the other chains. Its *lead* is the number of
// pairs in which its own is greater, less the number in which it's smaller. Its *share*, which
// counts a tie as half, is then 1/2 + lead / (2 * pairs). Leads are whole numbers, so rounding
// can't put a chain past the limit, or break a tie between two.
import ../nuts { ApartChain }

// Finds the chain whose share is farthest from a half, if that's over 0.65 or under 0.35. The
// chains are of equal length, and `order` sorts their values, once those are joined.
pub fn find(parameter: Size, chains: [List<F64>], order: [Int]) -> ApartChain? {
  length = chains[0].size
  pairs = length * (order.size - length)
  leads = leads_of(chains, order)
  chain = try farthest(leads, pairs)
  ApartChain { parameter, chain, share: F64(pairs + leads[chain]) / F64(2 * pairs) }
}

// This compares each value with those of its own chain too, but such pairs cancel out.
fn leads_of(chains: [List<F64>], order: [Int]) -> List<Int> {
  values = chains.join([])
  var leads = List.filled(chains.size, 0), below = 0
  for tied in order.chunks_by(i => values[i]) {
    above = values.size - below - tied.size
    for i in tied { leads[i / chains[0].size] += below - above }
    below += tied.size
  }

  leads
}

fn farthest(leads: [Int], pairs: Int) -> Size? {
  claim (result is not none) == any lead in leads { is_apart(lead, pairs) }
  claim if result is some(chain) {
    is_apart(leads[chain], pairs)
      and (every lead in leads { lead.abs() <= leads[chain].abs() })
      and every lead in leads[..chain] { lead.abs() < leads[chain].abs() }
  }

  chain = try leads.find_max_by(lead => lead.abs())
  if 10 * leads[chain].abs() > 3 * pairs { chain } else { none }
}

// Whether the share, which is (pairs + lead) / (2 * pairs), is over 0.65 or under 0.35.
spec fn is_apart(lead: Int, pairs: Int) -> Bool {
  100 * (pairs + lead) > 65 * (2 * pairs) or 100 * (pairs + lead) < 35 * (2 * pairs)
}
