// Laws about several calls. This file is only here for its proofs, and users can't import it.

import ./uncertain { Placeholder, UncertainMap }

pub type Narrowing = narrow(List<Int>) | settle(Int) | rule_out(Int)

// Narrowing never adds a possibility, at any key, whether or not it's refused.
pub fn narrowing_adds_nothing(
  edit map: UncertainMap<Int, Int>,
  placeholder: Placeholder,
  narrowing: Narrowing,
  key: Int,
) -> Bool {
  claim result

  before = map.read(key)
  {
    match narrowing {
      :narrow(keys) => map.narrow(placeholder, keys)
      :settle(only) => map.settle(placeholder, only)
      :rule_out(other) => map.rule_out(placeholder, other)
    }
  } catch _ {}

  after = map.read(key)
  after.all(now => before.any(earlier => earlier.value == now.value))
}
