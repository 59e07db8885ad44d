// Estimates the memory that unpacking takes, before it's taken. A few bytes can stand for any
// number of terms, of any size.
//
// It has to stay below what packing takes, or a machine could refuse a table that it packed.
import ./ruled { Ruled }
import ./stretch { Stretch }
import ./term { Term }

// The file isn't damaged, but its table wouldn't fit in memory.
pub data TooLarge {}

// This is charged for each term, and again for its choice of separator.
const bytes_per_term = 20

// A term's bits take room as a number and as digits.
const bits_per_byte = 2

// While a recurrence is measured, it drops the terms that it no longer needs, this many at a time.
const terms_dropped = 64

// The bytes that are still free.
pub type Budget { left: i128 }

pub fn Budget.new(memory: Int) -> Budget { Budget { left: memory } }

pub fn Budget.charge(edit self, bytes: i128) {
  if bytes > @left { fail TooLarge {} }
  @left -= bytes
}

pub fn Budget.charge_for(edit self, stretches: [Stretch]) {
  for found in stretches {
    match found {
      :plain(terms) =>
        @charge(i128(terms.size) * bytes_per_term + total_bits(terms) / bits_per_byte)
      :ruled(fitted) => @charge_for_rule(fitted)
      :interleaved(_, strands) => for strand in strands { @charge_for(strand) }
    }
  }
}

fn Budget.charge_for_rule(edit self, fitted: Ruled) {
  count = i128(fitted.count)
  @charge(count * bytes_per_term)
  if fitted.rule.modulus is some(modulus) {
    return @charge(count * bits(:small(modulus)) / bits_per_byte)
  }

  match fitted.rule.pattern {
    :period(length) => @charge(count * total_bits(fitted.seeds) / length / bits_per_byte)
    :differences(order) => {
      // Each degree multiplies the terms by at most about the count.
      largest = fitted.seeds.map(bits).max() else panic("a rule has a starting term")
      @charge(count * (largest + (order - 1) * bits(:small(fitted.count))) / bits_per_byte)
    }
    :recurrence(_) => {
      formula = fitted.rule.formula()
      @charge_term_by_term(fitted, (_, recent) => formula.next(recent))
    }
    :varying(factors) => @charge_term_by_term(fitted, (n, recent) => factors.next(n, recent, none))
  }
}

// Whether a recurrence grows depends on its starting terms too, so this works it out. If it stops
// giving terms, the file will be refused as damaged, and the rest are never made.
fn Budget.charge_term_by_term(edit self, fitted: Ruled, term_at: fn(Int, [Term]) -> Term?) {
  var recent = copy fitted.seeds
  for n in fitted.seeds.size..fitted.count {
    next = term_at(n, recent) else return
    @charge(bits(next) / bits_per_byte)
    recent.push(next)
    if recent.size == fitted.seeds.size + terms_dropped { recent.remove_range(0, terms_dropped) }
  }
}

fn total_bits(terms: [Term]) -> i128 { terms.sum(bits) }

fn bits(of: Term) -> Int {
  match of {
    :small(value) => u64(i128(value).abs()).bit_width()
    :large(number) => number.magnitude.bit_length()
  }
}
