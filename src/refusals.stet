// Why a step can't be taken. The case's name is the error's code in the API.
import error

pub table Refusal | status: u16 | message: Literal {
  name_taken      | 409         | "that name is already in use"
  too_many_piles  | 409         | "a pier can't have any more piles"
}

pub fn Refusal.to_error(self) -> error.Error { error.new(@status, "{@message}", code: "{self}") }
