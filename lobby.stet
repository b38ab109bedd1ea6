// A few places for holders that conflict with nobody, not even a waiter. They're in their owner's
// record, so most callers touch no other memory, which another core has usually written last.
import ./groups { Operation, Slot }
import ./masks { Mask, bit_of, bits_of }

// Its places have slots 1 to `lobby_size`, which a guest keeps if it's moved to the hall.
internal const lobby_size = 8

const all_places = (1 << lobby_size) - 1

internal data Guest { number: Int = 0, key: Int = 0, kind: u32 = 0 }

internal fn Guest.operation(self) -> Operation { Operation { kind: @kind, key: @key } }

// Each mask has a bit for each place. A place isn't `vacant` until its guest has left the gate.
internal type Lobby { occupied: u8, vacant: u8, internal readonly guests: [Guest; lobby_size] }
  claim @occupied & @vacant == 0

internal fn Lobby.new() -> Lobby {
  Lobby { occupied: 0, vacant: all_places, guests: [Guest {}; lobby_size] }
}

internal fn Lobby.has_room(self) -> Bool { @vacant != 0 }

// Whether the guest with this number is still here.
internal fn Lobby.has(self, slot: Slot, number: Int) -> Bool {
  claim result == (@guest_in(slot) is some(guest) and guest.number == number)

  slot <= lobby_size and @occupied & bit_for(slot) != 0 and @guests[slot - 1].number == number
}

internal spec fn Lobby.guest_in(self, slot: Int) -> Guest? {
  if 1 <= slot <= lobby_size and has_bit(@occupied, slot - 1) { @guests[slot - 1] } else { none }
}

internal spec fn Lobby.is_vacant(self, slot: Int) -> Bool {
  1 <= slot <= lobby_size and has_bit(@vacant, slot - 1)
}

spec fn Lobby.differs_only_at(self, before: Lobby, slot: Int) -> Bool {
  every other in 1..=lobby_size {
    other == slot
      or (@guest_in(other) == before.guest_in(other)
        and @is_vacant(other) == before.is_vacant(other))
  }
}

internal fn bit_for(slot: Slot) -> u8 { u8(1) << (slot - 1) }

internal inline fn Lobby.add(edit self, number: Int, operation: Operation) -> Slot {
  claim (old self).is_vacant(result) and (old self).guest_in(result) is none
  claim @guest_in(result) is some(guest)
    and guest.number == number
    and guest.operation() == operation
  claim not @is_vacant(result) and @differs_only_at(old self, result)

  slot = u32(@vacant.trailing_zeros() + 1)
  @guests[slot - 1] = Guest { number, key: operation.key, kind: u32(operation.kind) }
  @occupied |= bit_for(slot)
  @vacant &= ~bit_for(slot)
  slot
}

// Call it when the owner of one of these slots leaves the gate, from here or from the hall.
internal fn Lobby.vacate(edit self, slot: Slot) {
  claim @is_vacant(slot) and @guest_in(slot) is none and @differs_only_at(old self, slot)

  @occupied &= ~bit_for(slot)
  @vacant |= bit_for(slot)
}

// Returns a bit for the place of each guest that passes `test`.
internal inline fn Lobby.places_where(self, test: pure fn(Guest) -> Bool) -> u8 {
  claim every place in 0..lobby_size {
    has_bit(result, place) == (@guest_in(place + 1) is some(guest) and test(guest))
  }

  var places: u8 = 0
  for place in bits_of(@occupied) {
    invariant every left in 0..64 {
      if has_bit(_rest.left, left) { has_bit(@occupied, left) }
    }

    invariant every done in 0..lobby_size {
      has_bit(places, done)
        == (has_bit(@occupied, done) and not has_bit(_rest.left, done) and test(@guests[done]))
    }

    places |= u8(Int(test(@guests[place]))) << place
  }

  places
}

// Takes out a guest that's moving to the hall.
internal fn Lobby.move_out(edit self, slot: Slot) -> Guest {
  claim if (old self).guest_in(slot) is some(guest) { result == guest and not @is_vacant(slot) }
  claim @guest_in(slot) is none and @differs_only_at(old self, slot)

  @occupied &= ~bit_for(slot)
  @guests[slot - 1]
}

internal fn Lobby.kinds(self) -> Mask {
  claim every bit in 0..64 {
    has_bit(result, bit)
      == any slot in 1..=lobby_size { @guest_in(slot) is some(guest) and guest.kind % 64 == bit }
  }

  var kinds: Mask = 0
  for place in bits_of(@occupied) {
    invariant every left in 0..64 {
      if has_bit(_rest.left, left) { has_bit(@occupied, left) }
    }

    invariant every bit in 0..64 {
      has_bit(kinds, bit) == any done in 0..lobby_size {
        has_bit(@occupied, done)
          and not has_bit(_rest.left, done)
          and @guests[done].kind % 64 == bit
      }
    }

    kinds |= bit_of(@guests[place].kind)
  }

  kinds
}
