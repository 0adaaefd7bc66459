// A contradicting run is taken after a restart, with the memory half full.
import ./shared/trials

fn main() {
  trials.contradict_after_a_restart(memory: "256M", run_count: 3_000, point_count: 2_201)
}
