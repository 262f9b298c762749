// A map that accepts writes through placeholders whose key is only known to be one of several, and
// sharpens its answers as those keys are pinned down.

pub module

import ./answers

pub type Placeholder = answers.Placeholder
pub type Possibility<V: Owned> = answers.Possibility<V>
pub type Condition = answers.Condition
