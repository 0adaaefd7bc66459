// Tries a run that narrows 100 claims with averages, after 10,000 others. That takes longer than
// the server's usual limit on a change. Run it as you would largest.stet.
import /test/shared/trial

fn main() {
  trial.run(run_count: 10_000, point_count: 1_000, average: "0.35")
}
