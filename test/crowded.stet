// Whatever other people do with rollouts of more than one service, and however many of them do it
// at once, a team can still roll one service back, and the deployer can read the rings.
import json
import tasks
import ./driver {
  add_person, apply, approve, batch_size, call, is_saved, Requested, rollout, use_keys,
}
import ./fleet { Fleet, promotion }

const sizes: List<Int> = [100, 30, 10, 3, 2]
const caller_count = 4

// Removes the services and puts them back, again and again, until a write finds no room.
fn use_up_room(name: Str, services: [Text]) {
  for shift in 0..100 {
    developer = add_person("{name}-developer-{shift}", ["developer"], ["shop"])
    approver = add_person("{name}-approver-{shift}", ["approver"], ["shop"])
    for turn in 0..50 {
      move = if turn % 2 == 0 { `"remove"` } else { `{"roll_back":"1.0.0"}` }
      reply = call(developer, "POST", "/rollouts", rollout("r0", services, move))
      if not is_saved(reply, 201) { return }

      id = json.decode<Requested>(reply.body).id
      if not is_saved(approve(approver, id), 200) { return }
      if not is_saved(apply(developer, id), 200) { return }
    }
  }

  panic("the room was never used up")
}

fn main() {
  service_count = batch_size + caller_count * sizes.sum()
  var fleet = Fleet("40M", service_count, ring_count: 10, name_size: 64)
  use_keys(fleet.owner, promotion(0, fleet.services[..1], "2.0.0"))
  fleet.fill_up()

  var unused = copy fleet.services[batch_size..]
  for size in sizes {
    groups = List.filled_by(caller_count, _ => unused.split_off(unused.size - size))
    _ = tasks.map_index(caller_count, at => use_up_room("{size}-{at}", groups[at]))
    fleet.check_rollback()
  }

  fleet.server.restart()
  fleet.check_rollback()
  fleet.server.stop()
}
