// Why a line's rules can refuse a change, and what the caller is then told.
import error

pub type Refusal =
  | already_reading
  | not_reading
  | has_copy
  | no_copy
  | order_closed
  | already_accepted
  | too_many_copies
  | cannot_switch
  | no_spare
  | cannot_give

pub fn Refusal.to_error(self) -> error.Error {
  match self {
    :already_reading => error.conflict("That member is on the line.", code: "already_reading")
    :not_reading => error.not_found("That member isn't on the line.")
    :has_copy => error.conflict("That member has their copy.", code: "has_copy")
    :no_copy => error.conflict("That member has no copy.", code: "no_copy")
    :order_closed => error.conflict("That order is no longer open.", code: "order_closed")
    :already_accepted => error.conflict("That order has been accepted.", code: "already_accepted")
    :too_many_copies =>
      error.conflict("That's more than the order has left.", code: "too_many_copies")
    :cannot_switch =>
      error.conflict("The line has no quote for that edition.", code: "cannot_switch")
    :no_spare => error.conflict("That parcel has no spares left.", code: "no_spare")
    :cannot_give => error.conflict("The line can't use that printing.", code: "cannot_give")
  }
}
