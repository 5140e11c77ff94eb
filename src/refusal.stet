// Why a command wasn't carried out. A reply gives the case's name.
pub type Refusal =
  | out_of_order
  | not_in_control
  | already_in_control
  | no_such_offer
  | not_a_station
  | not_the_instructor
  | inside_the_quay
