// Kind 0 conflicts with itself over a key, and kind 1 with nothing. Keys 0 and 34 share a shard.
fn Shard.visit(edit self, kind: Size, key: Int) -> Entry {
  @arrive(Operation { kind, key }, if kind == 0 { 0b01 } else { 0 })
}

fn Shard.admit(edit self, kind: Size, key: Int) -> Ticket {
  :admitted(ticket) = @visit(kind, key) else panic("it was forwarded")
  ticket
}

fn Shard.exported_keys(self) -> List<Int> { @report(0).guests.map(guest => guest.key) }

fn lent_everything() -> Shard {
  var shard = Shard.new()
  shard.accept(Terms { epoch: 0, kinds: 0b11 })
  shard
}

expect shard_of(0) == shard_of(34) and bucket_of(0) != bucket_of(34)
expect shard_of(0) == shard_of(610) and bucket_of(0) == bucket_of(610)

test "a conflict exports the guest, and keeps out only its own rivals until the caller is back" {
  var shard = lent_everything()
  guest = shard.admit(0, 0)
  :forwarded_past_guests(first) = shard.visit(0, 0) else panic("it conflicts with the guest")
  expect shard.exported_keys() == [0]
  expect shard.visit(1, 0) is :admitted(_) and shard.visit(0, 34) is :admitted(_)
  expect shard.visit(0, 610) is :admitted(_)

  expect not shard.leave(guest) and shard.exported_keys().is_empty()
  :forwarded(second) = shard.visit(0, 0) else panic("it conflicts with the first")
  for pass in [first, first] { shard.release(pass) }
  :forwarded(third) = shard.visit(0, 0) else panic("it conflicts with the second")
  for pass in [second, third] { shard.release(pass) }
  again = shard.admit(0, 0)
  expect not shard.leave(guest) and shard.leave(again)
}

test "a recall exports the guests of its kinds, and older terms don't undo it" {
  var shard = lent_everything()
  _ = (shard.admit(0, 0), shard.admit(1, 34))
  shard.accept(Terms { epoch: 2, kinds: 0b01 })
  shard.accept(Terms { epoch: 1, kinds: 0b11 })
  expect shard.exported_keys() == [34] and shard.visit(1, 34) is :forwarded(_)
  expect shard.take_admissions() == 2 and shard.take_admissions() == 0
}

test "a full lobby forwards the next caller" {
  var shard = lent_everything()
  for _ in 0..lobby.lobby_size { _ = shard.admit(1, 0) }
  expect shard.visit(1, 0) is :forwarded(_) and not shard.has_exports()
}

test "a bundle's part exports just the guests that it conflicts with, and closes its bucket" {
  var shard = lent_everything()
  _ = (shard.admit(0, 0), shard.admit(1, 34))
  (first, second) = (shard.forward_part(0, 0b01), shard.forward_part(34, 0b01))
  expect first.1 and not second.1 and shard.exported_keys() == [0]

  shard.release(second.0)
  expect shard.visit(1, 0) is :forwarded(_) and shard.visit(1, 34) is :admitted(_)
}
