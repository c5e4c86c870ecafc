// Whether what was built between two surveys helped.
import ./survey { Findings }

// A smaller difference than this is about the same.
const least_difference = 25

pub type Comparison = first | other_calls | about_the_same | fewer(Int) | more(Int)

pub fn compare(latest: Findings, previous: Findings?, may_retune: Bool) -> Comparison {
  earlier = previous else return :first
  if earlier.subject.demand != latest.subject.demand { return :other_calls }
  of_difference(latest.counts(may_retune).refused() - earlier.counts(may_retune).refused())
}

fn of_difference(more: Int) -> Comparison {
  if more >= least_difference {
    :more(more)
  } else if more <= -least_difference {
    :fewer(-more)
  } else {
    :about_the_same
  }
}

test of_difference {
  -25 => :fewer(25)
  -24 => :about_the_same
  0   => :about_the_same
  24  => :about_the_same
  25  => :more(25)
}
