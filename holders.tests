import ./worlds { Pick, World }

type Step = add(Pick) | remove(u8)

test "it finds the conflicts that a plain list does" (
  world: World,
  steps: List<Step>,
  probe: Pick,
) {
  masks = Masks.new(world.compile())
  var holders = Holders.new(masks.kind_count()), model = List<Pick>()
  for step in steps {
    match step {
      :add(pick) => {
        holders.add(pick.operation())
        model.push(pick)
      }
      :remove(choice) => if not model.is_empty() {
        operation = model.remove(Int(choice) % model.size).operation()
        holders.remove(operation)
      }
    }

    asked = probe.operation()
    found = holders.block_kind(masks, asked.kind) or holders.block_key(masks, asked)
    expect found == model.any(holder => world.conflict(holder, probe))
  }
}
