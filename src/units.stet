// The units of weight.

pub type Kg = Decimal(1)
