// As many_runs.stet, with claims that have an average. Narrowing those takes longer than the
// server's usual limit on a change.
import /test/shared/trials

fn main() {
  trials.suspend_every_claim(run_count: 10_000, point_count: 1_000, average: "0.35")
}
