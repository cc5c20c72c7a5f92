// A relay for scenes, which loses, repeats, delays and so reorders packets in both directions.
import tasks
import ./relay

// A third of packets are lost, and another third arrive twice.
fn delays(_packet: [u8]) -> List<Duration> {
  List.filled_by(Random.below(3), _ => {
    if Random.below(10) == 0 { 1ms * Random.below(20_000) } else { 1ms * Random.below(400) }
  })
}

// Stands in front of both of a peer's ports, which it offers as 7500 and 7501.
pub fn run() -> u8 {
  _ = tasks.race(
    () => Signal.wait_for_term(),
    () => relay.run(7500, "127.0.0.1", 7400, delays),
    () => relay.run(7501, "127.0.0.1", 7401, delays),
  )
  0
}
