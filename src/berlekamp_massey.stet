// The Berlekamp-Massey algorithm, which finds the shortest linear recurrence modulo a prime.
import ./modular { Modulus }
import ./window { Window }

// Returns the coefficients of a(n-1), a(n-2) and so on, each as near to 0 as it can be. They end in
// zeros if the rule only starts to hold after the first few terms. It stops as soon as a rule has
// been confirmed, so a misprint further on does no harm.
//
// With a modulus that isn't prime, it may find nothing.
pub fn find(window: Window, modulus: Modulus) -> List<Int>? {
  var solver = Solver { modulus }
  for term in window.terms {
    solver.add(term.reduce(modulus))
    order = solver.order()
    if order > window.max_order { return none }
    needed = try window.confirmations_after(2 * order)
    if solver.terms.size >= 2 * order + needed { return solver.coefficients() }
  }

  none
}

// A long recurrence may open with terms that follow shorter ones. So this goes on through the whole
// window, and returns each rule that's confirmed on the way, if it holds from the first term.
pub fn find_all(window: Window, modulus: Modulus) -> List<List<Int>> {
  var solver = Solver { modulus }, found = List<List<Int>>()
  for term in window.terms {
    solver.add(term.reduce(modulus))
    order = solver.order()
    if order > window.max_order { break }
    is_confirmed = solver.terms.size == 2 * order + window.confirmations
    if is_confirmed and order > 0 and solver.relation[order] != 0 {
      found.push(solver.coefficients() else continue)
    }
  }

  found
}

// The sum of `relation[lag] * a(n - lag)` is 0 throughout the terms so far. The relation is scaled
// at each step and not divided, since an inverse costs as much as dozens of products.
type Solver {
  modulus: Modulus,
  terms: List<Int> = [],
  relation: List<Int> = [1],
  outgrown: List<Int> = [1],  // the relation as it was before it last had to grow
  outgrown_error: Int = 1,    // what that one's sum came to when it failed
  outgrown_age: Size = 0,     // how many terms ago that was
}

fn Solver.order(self) -> Size { @relation.size - 1 }

fn Solver.add(edit self, term: Int) {
  @terms.push(term)
  @outgrown_age += 1
  var error = 0
  for lag, weight in @relation {
    error = modular.reduce(i128(weight) * @terms[@terms.size - 1 - lag] + error, @modulus)
  }

  if error == 0 { return }

  // The old relation, shifted back to where it failed, cancels this error and disturbs nothing
  // else.
  mended = List.filled_by(max(@relation.size, @outgrown.size + @outgrown_age), lag => {
    kept = i128(@relation.get(lag) else 0) * @outgrown_error
    modular.reduce(kept - i128(@outgrown.get(lag - @outgrown_age) else 0) * error, @modulus)
  })

  previous = replace(edit @relation, mended)
  if @relation.size > previous.size {
    @outgrown = previous
    @outgrown_error = error
    @outgrown_age = 0
  }
}

fn Solver.coefficients(self) -> List<Int>? {
  scale = try modular.inverse(@relation[0], @modulus)
  @relation[1..].map(weight => {
    modular.nearest_zero(modular.multiply(-weight, scale, @modulus), @modulus)
  })
}
