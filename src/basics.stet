// The small types that the whole library shares.

// Reais, exact to the cent.
pub type Reais = Decimal(2)
pub type Money = Reais where it >= 0, "can't be negative"
pub type Amount = Reais where it > 0, "must be at least 0.01"

pub type Wait = Duration where it >= 0s, "can't be negative"

// The bank's own ids, which are compared byte for byte.
pub type Phone = distinct Text where not Str(it).is_empty(), "can't be empty"
pub type Payee = distinct Text where not Str(it).is_empty(), "can't be empty"
