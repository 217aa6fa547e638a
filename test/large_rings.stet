// With large rings, a full server still rolls one service back, and shows what runs.
import ./fleet { Fleet }

fn main() {
  Fleet("64M", service_count: 1_000, ring_count: 5, name_size: 12)
    .roll_back_among_large_requests(interval: 25)
}
