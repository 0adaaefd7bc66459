// Tries the built server with the largest runs. The scripts in slow/ have many more.
import ./shared/trial

fn main() { trial.run(run_count: 50, point_count: 10_000) }
