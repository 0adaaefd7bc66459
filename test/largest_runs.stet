// A run suspends a full set of claims, after 49 others. All are of the largest size.
import ./shared/trials

fn main() {
  trials.suspend_every_claim(run_count: 50, point_count: 10_000)
}
