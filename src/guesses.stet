// Proposes rules for the terms at one position. A proposal may be wrong, or not worth using.
import ./differences
import ./periods
import ./rule { Rule }
import ./term { Term }
import ./walk { Guess }
import ./window { Window }

// Returns the simplest rule that the terms from `at` on seem to follow.
pub fn simplest(terms: [Term], at: Size, max_order: Size) -> Guess? {
  rule = try differences.find(Window(terms[at..], max_order))
  Guess { rule, at, seeds: terms[at..at + rule.order()] }
}

// Returns the periods shorter than `span` that the terms from `at` on seem to have.
pub fn periodic(terms: [Term], at: Size, span: Size) -> List<Guess> {
  periods.find(terms[at..], span).map(cycle => {
    Guess { rule: Rule { pattern: :period(cycle.size) }, at, seeds: cycle }
  })
}
