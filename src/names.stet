// The names that the yard gives to things. Each has its own type, so that two can't be swapped.

const max_name_size = 40

pub type Name = Text where is_name(it)

pub type CarId = distinct Name    // A stock number or a VIN.
pub type Model = distinct Name    // Such as civic-2008.
pub type Kind = distinct Name     // A kind of part, such as alternator or left-mirror.
pub type Place = distinct Name    // Where a car stands, such as row-12.
pub type OrderId = distinct Name  // Of a single order, or of a job.
pub type Puller = distinct Name

fn is_name(text: Str) -> Bool {
  1 <= text.size <= max_name_size
    and text.bytes.all(c => c is 'a'..='z' | '0'..='9' | '-' | '_' | '.' | '/')
}
