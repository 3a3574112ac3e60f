// A vote's two counts, as people read them.
import big { Integer }
import ./tally { Bloc }

// `text` is exact, as in "2 1/3". `approximate` is only for drawing, and never decides anything.
pub data Votes { text: Text, approximate: F64 }

pub type Lead = yes | no | tied
pub data Count { yes: Votes, no: Votes, lead: Lead }
pub data Counts { heads: Count, capped: Count }

// What one bloc carries in the capped count: for each voter, and in all on each side.
pub data Weights { each: Votes, yes: Votes, no: Votes }

pub fn counts(blocs: [Bloc]) -> Counts {
  heads = tally.Tally {
    per_vote: Integer.from_int(1),
    yes: Integer.from_int(blocs.sum(bloc => bloc.yes)),
    no: Integer.from_int(blocs.sum(bloc => bloc.no)),
  }

  Counts { heads: shown(heads), capped: shown(tally.count(blocs)) }
}

pub fn Counts.cap_changes_result(self) -> Bool { (@heads.lead == :yes) != (@capped.lead == :yes) }

pub fn weights(bloc: Bloc) -> Weights {
  alone = tally.count([bloc])
  Count { yes, no, .. } = shown(alone)
  Weights { each: votes(tally.share(bloc, alone.per_vote), alone.per_vote), yes, no }
}

fn shown(totals: tally.Tally) -> Count {
  Count {
    yes: votes(totals.yes, totals.per_vote),
    no: votes(totals.no, totals.per_vote),
    lead: if totals.passes() { :yes } else if totals.yes == totals.no { :tied } else { :no },
  }
}

fn votes(parts: Integer, per_vote: Integer) -> Votes {
  approximate = parts.divide_to_float(per_vote) else panic("a vote has at least one part")
  Votes { text: mixed_number(parts, per_vote), approximate }
}

fn mixed_number(parts: Integer, per_vote: Integer) -> Text {
  big.Division { quotient: whole, remainder } = divide(parts, per_vote)
  if remainder.is_zero() { return "{whole}" }

  common = remainder.magnitude.gcd(per_vote.magnitude).to_integer()
  fraction = "{divide(remainder, common).quotient}/{divide(per_vote, common).quotient}"
  if whole.is_zero() { fraction } else { "{whole} {fraction}" }
}

fn divide(number: Integer, divisor: Integer) -> big.Division {
  number.div_rem_floor(divisor) else panic("a vote has at least one part")
}
