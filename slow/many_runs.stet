// Tries the built server with 10,000 runs of one series. Run it as you would largest.stet.
import /test/shared/trial

fn main() { trial.run(run_count: 10_000, point_count: 1_000) }
