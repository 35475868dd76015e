// Money is always a whole number of centavos. It's turned into reais only to be shown.

pub type Centavos = Int where it >= 0
pub type Amount = Int where it >= 1

// Writes an amount the Brazilian way, as in R$ 1.234,56.
pub fn reais(centavos: Centavos) -> Text {
  whole = (centavos / 100).with_commas().replace(",", ".")
  "R$ {whole},{(centavos % 100).zero_pad(2)}"
}

test reais {
  0                         => "R$ 0,00"
  5                         => "R$ 0,05"
  99_990                    => "R$ 999,90"
  123_456                   => "R$ 1.234,56"
  9_223_372_036_854_775_807 => "R$ 92.233.720.368.547.758,07"
}
