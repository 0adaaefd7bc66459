// Tries the built server with 1,000 runs of the largest size. That takes over a minute on a
// development build. Run it in an empty folder, with PROGRAM, PORT and URL set.
import /test/shared/trial

fn main() { trial.run(run_count: 1_000, point_count: 10_000) }
