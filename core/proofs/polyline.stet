// Lemmas for a polyline's slopes.
part of polyline

proof fn same_remainders(a: Int, b: Int, divisor: Int) {
  require divisor > 0
  claim (a.floor_mod(divisor) == b.floor_mod(divisor)) == ((b - a) % divisor == 0)
}
