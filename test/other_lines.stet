// The same as long_line.stet, with more years on a shorter line, and fewer on the longest.
import ./long_line { run_beside_nightly_job }
import ./nightly { with_railway }

fn main() {
  for (places, since) in [(100, "2420-01-01"), (500, "2426-01-01")] {
    with_railway((pat, eve) => run_beside_nightly_job(pat, eve, places, since))
  }
}
