// A run suspends a full set of claims, after 999 others. All are of the largest size.
import /test/shared/trials

fn main() {
  trials.suspend_every_claim(run_count: 1_000, point_count: 10_000)
}
