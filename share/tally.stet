// The capped count. Each vote is cut into so many equal parts that every voter's share is a whole
// number of them, so nothing is ever rounded. The numbers are big integers, which can't overflow.
import big { Integer }

// The most votes that one employer's people can carry between them.
pub const cap = 2

// The yes and no ballots of people who share an employer. Someone who has none is a bloc of one.
pub data Bloc { yes: Size = 0, no: Size = 0 }

pub fn Bloc.voters(self) -> Int { @yes + @no }
pub fn Bloc.is_capped(self) -> Bool { @voters() > cap }

// `yes` and `no` are numbers of parts, of which one vote has `per_vote`.
pub data Tally { per_vote: Integer, yes: Integer, no: Integer }

// When more than two voters share an employer, they split two votes equally.
pub spec fn fair_share(bloc: Bloc, per_vote: Int) -> Int {
  if bloc.yes + bloc.no > 2 { 2 * (per_vote / (bloc.yes + bloc.no)) } else { per_vote }
}

pub spec fn splits_exactly(bloc: Bloc, per_vote: Int) -> Bool {
  bloc.yes + bloc.no <= 2 or per_vote % (bloc.yes + bloc.no) == 0
}

pub fn count(blocs: [Bloc]) -> Tally {
  claim result.per_vote.value() > 0
  claim every bloc in blocs { splits_exactly(bloc, result.per_vote.value()) }
  claim result.yes.value()
    == blocs.sum(bloc => bloc.yes * fair_share(bloc, result.per_vote.value()))
  claim result.no.value() == blocs.sum(bloc => bloc.no * fair_share(bloc, result.per_vote.value()))

  per_vote = parts_per_vote(blocs)
  var yes = Integer.from_int(0), no = Integer.from_int(0)
  for bloc in blocs {
    parts = share(bloc, per_vote)
    yes = yes.add(parts.mul_int(bloc.yes))
    no = no.add(parts.mul_int(bloc.no))
  }

  Tally { per_vote, yes, no }
}

pub fn Tally.passes(self) -> Bool {
  claim result == (@yes.value() > @no.value())  // So a tie fails.

  @yes.compare(@no) > 0
}

// Returns how many parts each of the bloc's voters carries.
pub fn share(bloc: Bloc, per_vote: Integer) -> Integer {
  claim result.value() == fair_share(bloc, per_vote.value())

  // No employer ever carries more than two votes, and no person more than one.
  claim if per_vote.value() > 0 {
    result.value() * (bloc.yes + bloc.no) <= 2 * per_vote.value()
      and result.value() <= per_vote.value()
  }

  if not bloc.is_capped() { return per_vote }
  split = per_vote.div_rem_truncated(Integer.from_int(bloc.voters())) else panic("it has voters")
  split.quotient.mul_int(cap)
}

fn parts_per_vote(blocs: [Bloc]) -> Integer {
  claim result.value() > 0
  claim every bloc in blocs { splits_exactly(bloc, result.value()) }

  var parts = Integer.from_int(1)
  for bloc in blocs {
    if bloc.is_capped() { parts = parts.mul_int(bloc.voters()) }
  }

  parts
}

// However many seats an employer holds, three unrelated members can outvote it either way.
pub proof fn three_outvote_any_employer(employer: Bloc) {
  claim count([employer, Bloc { yes: 1 }, Bloc { yes: 1 }, Bloc { yes: 1 }]).passes()
  claim not count([employer, Bloc { no: 1 }, Bloc { no: 1 }, Bloc { no: 1 }]).passes()
}
