// As largest_runs.stet, with claims that have round ends and an average.
import ./shared/trials

fn main() {
  trials.suspend_every_claim(run_count: 50, point_count: 10_000, average: "0.35", round_to_nm: 25)
}
