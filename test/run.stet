// Tries the built server with the largest runs. slow/largest.stet also has the most of them.
import ./shared/trial

fn main() { trial.run(run_count: 50) }
