// Checks that callers take the fast route, by their shard, in crowds that never quite leave.
import random
import ../gate { Gate, Gates }
import ../lobby { lobby_size }
import ../masks { bit_of }
import ./worlds { Arrived, KeyPick, KindPick, Mix, Pick, Request, World }

type Caller { request: Request, arrived: Arrived }

// No two of the worlds' keys share a bucket.
fn Caller.keeps_from_shard(self, world: World, pick: Pick) -> Bool {
  world.conflict(@request.parts(), [pick])
    or (@request.shape is :bundle(parts) and parts.any(part => part.argument() == pick.argument()))
}

test "only those who are still at a gate can keep a caller from its shard" (seed: u32) {
  var rng = random.new(seed)
  (world, crowd_size) = (World.with_local_kinds(edit rng), rng.between(2, lobby_size))
  (local, mix) = (world.compile(:packed).local, Mix { bundles: rng.below(2), urgent: 1 })
  with Gates = gate.provider() {
    door = Gate.open(world.table(:packed), rng.below(3), period: 0)
    var present = List<Caller>()
    for _ in 0..200 {
      request = Request.draw(edit rng, mix, (edit source) => {
        Pick { kind: KindPick.all[source.below(4)], key: KeyPick.all[source.between(1, 3)] }
      })

      caller = Caller { request, arrived: request.arrive(door) }
      if request.shape is :single(pick) and local & bit_of(Int(pick.kind)) != 0 {
        expect caller.arrived.seat.route is :guest
          or present.any(other => other.keeps_from_shard(world, pick))
      }

      present.push(caller)
      if present.size == crowd_size { present.remove(rng.below(crowd_size)).arrived.seat.leave() }
    }
  }
}
