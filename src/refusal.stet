// Why a request was refused. The client gets "ERR" and the case's name, which README.md lists.
pub type Refusal =
  | unknown_command  // There's no such command, or it has the wrong number of words.
  | not_signed_in    // The first line wasn't AUTH with a known token.
  | busy             // The client's address has tried too many wrong tokens.
  | forbidden        // The command is for the other role.
  | bad_name
  | bad_date
  | bad_job  // A job has 2 to 10 different kinds.
  | no_such_car
  | no_such_part
  | no_such_fit
  | no_such_order
  | id_in_use         // A different order or job has that id, or a canceled one.
  | in_hand           // A puller holds the ticket.
  | already_reported  // The ticket is closed, or the job is filled.
  | not_your_ticket
  | not_pulled    // Only a part that was pulled can be rejected.
  | no_tickets    // The puller holds none to take back.
  | not_due       // The car has no crush date, or it hasn't come.
  | open_tickets  // The car has a ticket that's in a puller's hands, or that can't be moved.
  | cleared       // The car has been cleared for crushing.
  | too_many_cars
  | too_many_parts
  | too_many_donors
  | too_many_orders
  | too_many_jobs
