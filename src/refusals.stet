// Why a step can't be taken. The case's name is the error's code in the API.
import error

pub table Refusal    | status: u16 | message: Literal {
  name_taken         | 409         | "that name is already in use"
  too_many_piles     | 409         | "a pier can't have any more piles"
  wrong_stage        | 409         | "that can't be done at this stage of the pile"
  too_shallow        | 409         | "the hole doesn't reach the designed toe"
  drilling_unsigned  | 409         | "the drilling hasn't passed inspection"
  cleaning_unsigned  | 409         | "the cleaning hasn't passed inspection"
  cage_unsigned      | 409         | "the cage hasn't passed inspection"
  cleaning_expired   | 409         | "the cleaning inspection has expired"
  not_authorized     | 409         | "pouring hasn't been authorized since the last inspection"
  out_of_sequence    | 409         | "that isn't the next truck's number"
  below_bottom       | 409         | "that depth is below the bottom of the hole"
  no_concrete_yet    | 409         | "a sounding can't be logged before the first concrete"
  too_many_trucks    | 409         | "the log can't take any more trucks"
  too_many_tests     | 409         | "the pile can't have any more tests"
  doubts_remain      | 409         | "the pile is still waiting for a test or a repair"
  already_accepted   | 409         | "the pile is already accepted"
  too_many_repairs   | 409         | "the pile can't have any more repairs"
  no_such_repair     | 404         | "no repair has that number"
  already_repaired   | 409         | "that repair is already done"
  pile_rejected      | 409         | "the pile has been rejected"
  piles_not_accepted | 409         | "the pier has required piles that aren't accepted"
  already_released   | 409         | "the pier is already released"
  already_done       | 409         | "this request has already been done"
  key_reused         | 409         | "this key was already used for a different request"
}

pub fn Refusal.to_error(self) -> error.Error { error.new(@status, "{@message}", code: "{self}") }
