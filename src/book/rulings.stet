// How the dispatcher settles an award.
part of book

// What the dispatcher learned from the garage some other way, as by telephone.
pub type Ruling = confirm | release

// Why a ruling changed nothing.
pub type Rejection = no_such_award | given_back

pub fn Book.settle(edit self, number: Int, ruling: Ruling) -> Rejection? {
  claim differ_only_in_status(old @awards, @awards)
  claim every at in 0..@awards.size { at == number - 1 or @awards[at] == (old @awards)[at] }
  claim (result is none)
    == ((old @awards).get(number - 1) is some(named)
      and (named.is_held() or (named.status is :disputed and ruling is :release)))
  claim if result is none {
    @awards[number - 1].status
      == if ruling is :confirm { Status.confirmed } else { Status.released }
  } else {
    @awards == old @awards
  }

  if not 1 <= number <= @awards.size { return :no_such_award }
  award = @awards[number - 1]
  ends_dispute = award.status is :disputed and ruling is :release
  if not award.is_held() and not ends_dispute { return :given_back }
  @set_status(number, match ruling {
    :confirm => :confirmed
    :release => :released
  })

  none
}
