// A vote's two counts, as people read them.
import big { Integer }
import ./tally { Bloc }

// `text` is exact, as in "2 1/3". `approximate` is only for drawing, and never decides anything.
pub data Votes { text: Text, approximate: F64 }

pub type Lead = yes | no | tied
pub data Count { yes: Votes, no: Votes, lead: Lead }
pub data Counts { heads: Count, capped: Count }

// What one bloc carries in the capped count: for each voter, and in all on each side.
pub data Weights { each: Votes, yes: Votes, no: Votes }

spec data Mixed { whole: Int, above: Int, below: Int }

// Whether `text` is a whole number, a proper fraction or both, worth exactly `parts / per_vote`.
pub spec fn reads_as(text: Str, parts: Int, per_vote: Int) -> Bool {
  opaque
  any number: Mixed { spells(text, number) and is_worth(number, parts, per_vote) }
}

spec fn spells(text: Str, number: Mixed) -> Bool {
  fraction = signed_decimal(number.above) + "/".bytes + signed_decimal(number.below)
  if number.above == 0 { return text.bytes == signed_decimal(number.whole) }
  if number.whole == 0 { return text.bytes == fraction }
  text.bytes == signed_decimal(number.whole) + " ".bytes + fraction
}

spec fn is_worth(number: Mixed, parts: Int, per_vote: Int) -> Bool {
  0 <= number.above < number.below
    and (number.whole * number.below + number.above) * per_vote == parts * number.below
}

spec fn shows(count: Count, yes: Int, no: Int, per_vote: Int) -> Bool {
  reads_as(count.yes.text, yes, per_vote)
    and reads_as(count.no.text, no, per_vote)
    and (count.lead is :yes) == (yes > no)
    and (count.lead is :no) == (yes < no)
}

pub spec fn is_head_count(count: Count, blocs: [Bloc]) -> Bool {
  shows(count, blocs.sum(bloc => bloc.yes), blocs.sum(bloc => bloc.no), 1)
}

pub spec fn is_capped_count(count: Count, capped: tally.Tally) -> Bool {
  shows(count, capped.yes.value(), capped.no.value(), capped.per_vote.value())
}

pub fn counts(blocs: [Bloc]) -> Counts {
  claim is_head_count(result.heads, blocs)
  claim is_capped_count(result.capped, tally.count(blocs))

  heads = tally.Tally {
    per_vote: Integer.from_int(1),
    yes: Integer.from_int(blocs.sum(bloc => bloc.yes)),
    no: Integer.from_int(blocs.sum(bloc => bloc.no)),
  }

  Counts { heads: shown(heads), capped: shown(tally.count(blocs)) }
}

pub fn Counts.cap_changes_result(self) -> Bool { (@heads.lead == :yes) != (@capped.lead == :yes) }

pub fn weights(bloc: Bloc) -> Weights {
  spec voters = bloc.yes + bloc.no
  claim if voters > 2 {
    reads_as(result.each.text, 2, voters)
      and reads_as(result.yes.text, 2 * bloc.yes, voters)
      and reads_as(result.no.text, 2 * bloc.no, voters)
  } else {
    reads_as(result.each.text, 1, 1)
      and reads_as(result.yes.text, bloc.yes, 1)
      and reads_as(result.no.text, bloc.no, 1)
  }

  alone = tally.count([bloc])
  prove tally.fair_share(bloc, alone.per_vote.value()) == if voters > 2 { 2 } else { 1 }
  Count { yes, no, .. } = shown(alone)
  Weights { each: votes(tally.share(bloc, alone.per_vote), alone.per_vote), yes, no }
}

fn shown(totals: tally.Tally) -> Count {
  proved require totals.per_vote.value() > 0
  claim shows(result, totals.yes.value(), totals.no.value(), totals.per_vote.value())

  Count {
    yes: votes(totals.yes, totals.per_vote),
    no: votes(totals.no, totals.per_vote),
    lead: if totals.passes() {
      :yes
    } else if totals.yes.compare(totals.no) == 0 {
      :tied
    } else {
      :no
    },
  }
}

fn votes(parts: Integer, per_vote: Integer) -> Votes {
  proved require per_vote.value() > 0
  claim reads_as(result.text, parts.value(), per_vote.value())

  approximate = parts.divide_to_float(per_vote) else panic("a vote has at least one part")
  Votes { text: mixed_number(parts, per_vote), approximate }
}

fn mixed_number(parts: Integer, per_vote: Integer) -> Text {
  proved require per_vote.value() > 0
  claim reads_as(result, parts.value(), per_vote.value())

  big.Division { quotient: whole, remainder } = divide(parts, per_vote)
  (above, below) = lowest_terms(remainder, per_vote)
  text: Text = if above.is_zero() {
    "{whole}"
  } else if whole.is_zero() {
    "{above}/{below}"
  } else {
    "{whole} {above}/{below}"
  }

  spec number = Mixed { whole: whole.value(), above: above.value(), below: below.value() }
  prove spells(text, number)
  prove is_worth(number, parts.value(), per_vote.value())
  text
}

// This is Euclid's algorithm. The library's gcd has no proof, so it can't be used for one.
fn lowest_terms(above: Integer, below: Integer) -> (Integer, Integer) {
  proved require 0 <= above.value() < below.value()
  claim 0 <= result.0.value() < result.1.value()
  claim result.0.value() * below.value() == above.value() * result.1.value()

  if above.is_zero() { return (Integer.from_int(0), Integer.from_int(1)) }
  big.Division { quotient, remainder } = divide(below, above)
  (rest, top) = lowest_terms(remainder, above)
  (top, quotient.mul(top).add(rest))
}

fn divide(number: Integer, divisor: Integer) -> big.Division {
  number.div_rem_floor(divisor) else panic("a vote has at least one part")
}
