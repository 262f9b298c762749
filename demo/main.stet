// A clerk enters payments in the order they came. Two of the slips have a smudged account number,
// and later enquiries clear them up.

import uncertain { Condition, UncertainMap }

// The map numbers its placeholders from 0, so a list can name them.
const slips: List<Text> = ["the blue slip", "the pink slip"]

fn in_words(condition: Condition<Int>) -> Text {
  var parts = condition.misses().map(miss => "{slips[miss.number]} isn't theirs")
  if condition.hit() is some(hit) { parts.insert(0, "{slips[hit.number]} is theirs") }
  if parts.is_empty() { "for certain" } else { "if {parts.join(" and ")}" }
}

fn report(heading: Str, last_payments: UncertainMap<Int, Text>) {
  Console.print("{heading} ({last_payments.write_count()} writes kept)")
  for account in last_payments.keys().keys().sorted() {
    for possibility in last_payments.read(account) {
      payment = possibility.value else "nothing"
      Console.print("  {account} last paid {payment} {in_words(possibility.condition)}")
    }
  }
}

fn main() {
  var last_payments = UncertainMap<Int, Text>.new()
  last_payments.put(103, "$10")
  blue = last_payments.placeholder([103, 108])
  last_payments.write(blue, "$25")
  pink = last_payments.placeholder([103, 108, 109])
  last_payments.write(pink, "$40")
  report("As entered", last_payments)

  last_payments.rule_out(pink, 109)
  last_payments.settle(blue, 103)
  report("The pink slip isn't 109's, and the blue one is 103's", last_payments)

  last_payments.settle(pink, 108)
  report("The pink slip is 108's", last_payments)
}
