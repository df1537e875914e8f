import ../rules/people
import ./sweep { Sweep }

// Anyone may be touched, though an afternoon left alone only walks one in twelve.
test "nobody's way to the kerb goes where a vehicle could" {
  set_time_limit(300s)
  sweep = Sweep()
  for person in people.retinue_size..people.population {
    mourner = Mourner(person, F32(person % 97))
    var from = mourner.own_pose.at
    for to in reverse mourner.way_to_kerb() {
      paces = (to - from).length().ceil().to_int_clamped(1, 1000)
      for pace in 1..=paces {
        expect not sweep.could_hit(from.mix(to, F32(pace) / F32(paces)))
      }

      from = to
    }
  }
}
