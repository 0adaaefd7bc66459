// Whatever the runs' length, a restart leaves about as much room as there was, and a server that
// was full starts and serves all that it took.
import ./shared/shop as shops { flat_run, Shop }
import ./shared/trials

const memory: Literal = "128M"

fn main() {
  // Memory is handed out in steps, so the worst lengths are just past a power of two.
  for point_count in [513, 4_097, 10_000, 300 + Random.below(9_700)] {
    Console.print("{point_count} points")
    room = trials.restart_when_full(memory, point_count)

    var shop = Shop.open(memory)
    (run, before) = (flat_run(point_count), room * 3 / 4)
    shop.load_many(run, times: before)
    shop.restart()
    held = before + shop.fill(run)
    if held < room * 95 / 100 { panic("{room} runs fit, but only {held} with a restart") }
    shop.close()
  }
}
