// A run suspends a full set of claims, in a series of 10,000 runs.
import /test/shared/trials

fn main() {
  trials.suspend_every_claim(run_count: 10_000, point_count: 1_000)
}
