// Why a request was rejected. The client gets "ERR" and the case's name.
pub type Rejection =
  | unknown_command  // There's no such command, or it has the wrong number of words.
  | bad_name
  | no_such_car
  | too_many_cars
