// One straight run of yarn, and the rule for when two neighboring runs may change places.

// The yarn in one row or column. `low` and `high` are the lines across it that hold its two
// corners, and `yarn` says which loop it belongs to.
pub data Run { low: Size, high: Size, yarn: Size = 0 } where low < high

pub fn Run.between(a: Size, b: Size, yarn: Size) -> Run {
  require a != b

  Run { low: min(a, b), high: max(a, b), yarn }
}

pub fn Run.ends_at(self, at: Size) -> Bool { at == @low or at == @high }

// Whether `at` lies strictly between the ends.
pub fn Run.passes(self, at: Size) -> Bool { @low < at < @high }

pub fn Run.is_short(self) -> Bool { @high - @low == 1 }

pub fn Run.other_end(self, end: Size) -> Size {
  if end == @low { @high } else { @low }
}

pub fn Run.has_span_of(self, other: Run) -> Bool { @low == other.low and @high == other.high }

pub fn Run.is_apart_from(self, other: Run) -> Bool { @high < other.low or other.high < @low }

// The rule in the spec's words: the spans are separate, or one lies strictly inside the other.
pub spec fn spans_allow_swap(a: Run, b: Run) -> Bool {
  a.high < b.low
    or b.high < a.low
    or (a.low < b.low and b.high < a.high)
    or (b.low < a.low and a.high < b.high)
}

// Why two neighboring runs can't swap.
pub type Snag =
  | level_ends  // an end of one is level with an end of the other
  | overlap     // each has one end inside the other's span, and one end outside it

// Returns none if the two runs may swap.
pub fn snag(a: Run, b: Run) -> Snag? {
  claim (result is none) == spans_allow_swap(a, b)

  if a.ends_at(b.low) or a.ends_at(b.high) { return :level_ends }
  if a.passes(b.low) != a.passes(b.high) { return :overlap }
  none
}

// Whether this end of `run` is one of those that stop it from swapping with `other`.
pub fn interferes(run: Run, end: Size, other: Run) -> Bool {
  require run.ends_at(end)

  match snag(run, other) {
    some(:level_ends) => other.ends_at(end)
    some(:overlap) => other.passes(end)
    none => false
  }
}

// A refusal always has an end of each run to show, and never blames one that's clear of the other
// run. An end that's strictly inside the other span is blamed only if its partner is outside it.
pub proof fn refusals_blame_the_right_ends(run: Run, other: Run) {
  claim (interferes(run, run.low, other) or interferes(run, run.high, other))
    == not spans_allow_swap(run, other)
  claim every end in [run.low, run.high] {
    if interferes(run, end, other) {
      end == other.low
        or end == other.high
        or (other.low < end < other.high and (run.low < other.low or other.high < run.high))
    }
  }
}
