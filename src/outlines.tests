// Helps the tests that look at what the search makes of a whole sequence.
import ./rule { Rule }
import ./samples { polynomial, terms_of }
import ./search
import ./stretch { Stretch }
import ./term { Term }
import ./vetting

// A stretch, without its terms.
pub type Outline =
  | plain(count: Size)
  | ruled(count: Size, Rule, misprints: List<Size>)
  | interleaved(List<List<Outline>>)

fn outline(found: Stretch) -> Outline {
  match found {
    :plain(terms) => :plain(terms.size)
    :ruled(fitted) =>
      :ruled(fitted.count, fitted.rule, fitted.misprints.map(misprint => misprint.at))
    :interleaved(_, strands) => :interleaved(strands.map(strand => strand.map(outline)))
  }
}

// Every plan that a test makes has to hold its terms, and use a rule only where that's shorter.
pub fn planned(terms: [Term], width: Size = 1) -> List<Outline> {
  // Vetting would pass the search's mistakes off as misprints, so this looks at both steps.
  proposals = search.propose(terms, :whole(width))
  expect stretch.expand(proposals) == terms
  stretches = vetting.vet(proposals, terms)
  expect stretch.expand(stretches) == terms
  expect stretch.total_size(stretches) <= stretch.plain_size(terms)
  for found in stretches {
    if found is not :plain(_) {
      expect found.size() < stretch.plain_size(stretch.expand([found]))
    }
  }

  stretches.map(outline)
}

pub fn outlines(values: [Int]) -> List<Outline> { planned(terms_of(values)) }

// What becomes of a table of `count` terms that follow the rule, apart from the one at `at`.
pub fn with_wrong_term(count: Size, rule: Rule, at: Size) -> List<Outline> {
  if at == 0 { [:plain(1), :ruled(count - 1, rule, [])] } else { [:ruled(count, rule, [at])] }
}

pub fn cubic(count: Size, misprints: [Size] = []) -> Outline {
  :ruled(count, polynomial(3), misprints)
}

// What a plan says of one term.
pub type Role = follows_rule | misprinted | outside

pub fn roles(stretches: [Stretch]) -> List<Role> { stretches.flat_map(roles_in) }

fn roles_in(found: Stretch) -> List<Role> {
  match found {
    :plain(terms) => List.filled(terms.size, Role.outside)
    :ruled(fitted) => List.filled_by(fitted.count, at => {
      if fitted.misprints.any(one => one.at == at) { Role.misprinted } else { Role.follows_rule }
    })
    :interleaved(count, strands) => {
      by_strand = strands.map(strand => roles(strand))
      List.filled_by(count, at => by_strand[at % strands.size][at / strands.size])
    }
  }
}
