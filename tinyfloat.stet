// Four-, six- and eight-bit floats under shared exponents, with exact dot products.

pub module

import ./core/element

// `:fp4`, `:fp6` or `:fp8`. Each can hold every value of the narrower ones.
pub type Format = element.Format
