// One physical part. A car has at most one part of each kind, so left and right are two kinds.
import ./names { CarId, Kind }

pub type PartId = (CarId, Kind)

pub type Part = | in_stock
