// Three numbers from 0 to 1 that look random, and are always the same for the same `number`.
// Multiples of irrational numbers spread out evenly, and never repeat.
pub fn scatter(number: Int) -> (F64, F64, F64) {
  n = F64(number)
  ((n * 0.819173).floor_mod(1.0), (n * 0.671044).floor_mod(1.0), (n * 0.549700).floor_mod(1.0))
}
