// Small worlds for tests to share.
import ../rules { Cleaner, Percent, Rules }
import ../sesame { Effect }
import ../things { Kind, Thing }

// Every source leaves 1,000 specks, every contact moves the same share, and only soap cleans.
pub fn even_rules(transfer: Percent = 10, soap: Percent = 100) -> Rules {
  var rules = Rules {}
  for kind in Kind.all {
    rules.doses[kind] = 1000
    rules.removals[(Cleaner.soap, kind)] = soap
    for other in Kind.all { rules.transfers[(kind, other)] = transfer }
  }

  rules
}

pub const few_things: List<Thing> = [:pan(1), :hands, :cloth, :counter(:pass), :plate(1)]

// Turns generated numbers into effects on so few things that they often meet.
pub fn effects_from(picks: [(u8, u8, u8)]) -> List<Effect> {
  var effects: List<Effect> = [:source(:pan(1))]
  for (choice, first, second) in picks {
    a = few_things[first % few_things.size]
    effects.push(match choice % 10 {
      7 => :source(a)
      8 => :clean(a, :soap)
      9 => :fresh_cloth
      else => :touch(a, few_things[second % few_things.size])
    })
  }

  effects
}
