// Proves that the slope of 10 degrees is between two fractions, by tripling the angle of each.
part of sharpness

proof fn ten_degrees_is_between(run: Int, rise: Int) {
  require rise >= 0
  claim if run > 0 and 397 * rise <= 70 * run { climbs_under_ten_degrees(run, rise) }
  claim if 414 * rise >= 73 * run { not climbs_under_ten_degrees(run, rise) }

  cube = run * run * run
  tripled_run = cube - 3 * run * rise * rise
  tripled_rise = 3 * run * run * rise - rise * rise * rise

  // The slope of 30 degrees is just over 0.57735, and each tripled slope lands on its own side.
  if run > 0 and 397 * rise <= 70 * run {
    prove cube > 0 and tripled_rise >= 0
    prove 1_000_000 * tripled_rise < 577_350 * tripled_run
  } else if 414 * rise >= 73 * run and rise < run {
    prove cube > 0
    prove 1_000_000 * tripled_run <= 906_725 * cube
    prove 1_000_000 * tripled_rise >= 523_503 * cube
    prove 1_000_000 * tripled_rise > 577_351 * tripled_run
  }

  thirty_degrees_is_between(tripled_run, tripled_rise)
}

proof fn thirty_degrees_is_between(run: Int, rise: Int) {
  claim if rise >= 0 and 1_000_000 * rise < 577_350 * run { 3 * rise * rise < run * run }
  claim if run > 0 and 1_000_000 * rise > 577_351 * run { 3 * rise * rise > run * run }
}
