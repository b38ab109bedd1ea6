import ./worlds { Pick, World }

type Step = add(Pick) | remove(u8)

test "it finds the conflicts that a plain list does" (
  world: World,
  steps: List<Step>,
  probe: Pick,
) {
  masks = world.compile()
  var holders = Holders.new(masks.size), model = List<Pick>()
  for step in steps {
    match step {
      :add(pick) => {
        holders.add(pick.operation(), masks[pick.operation().kind])
        model.push(pick)
      }
      :remove(choice) => if not model.is_empty() {
        operation = model.remove(Int(choice) % model.size).operation()
        holders.remove(operation, masks[operation.kind])
      }
    }

    Operation { kind, key } = probe.operation()
    found = holders.block_kind(masks[kind]) or holders.block_key(key, masks[kind])
    expect found == model.any(holder => world.conflict(holder, probe))
  }
}
