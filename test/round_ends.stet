// Tries the built server with the largest runs, and claims that have round ends and an average.
import ./shared/trial

fn main() {
  trial.run(run_count: 50, point_count: 10_000, average: "0.35", round_to_nm: 25)
}
