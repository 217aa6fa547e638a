// test/large_rings.stet, with the most services and rings. AGENTS.md says how to run it.
import ../test/fleet { Fleet }

fn main() {
  Fleet("100M", service_count: 2_000, ring_count: 20, name_size: 12)
    .roll_back_among_large_requests(interval: 25)
  Fleet("400M", service_count: 2_000, ring_count: 20, name_size: 64)
    .roll_back_among_large_requests(interval: 50)
}
