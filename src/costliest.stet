// Keeps the costliest of the addresses that it's offered.

// What an address is charged for: one of its fields, or saying which row of the base it matches.
pub type Charge = field(Int) | matching

pub data Address {
  cost: Int,  // in hundredths of a bit
  line: Int,
  largest_charge: Charge,
  text: Text,
}

pub type Costliest { pub readonly capacity: Size, pub readonly addresses: List<Address> = [] }
  claim @addresses.size <= @capacity
  claim every i in 0..@addresses.size {
    every j in 0..i { @addresses[j].cost >= @addresses[i].cost }
  }

pub fn Costliest.new(capacity: Size) -> Costliest { Costliest { capacity } }

// Whether it's full, of addresses that each cost at least this much.
pub spec fn Costliest.shuts_out(self, cost: Int) -> Bool {
  @addresses.size == @capacity and every kept in @addresses { kept.cost >= cost }
}

// A tie goes to the address that came first.
pub fn Costliest.has_room_for(self, cost: Int) -> Bool {
  claim result == (@addresses.size < @capacity or @addresses.any(kept => kept.cost < cost))

  @addresses.size < @capacity or (@addresses.last() is some(last) and last.cost < cost)
}

pub fn Costliest.offer(edit self, take address: Address) {
  claim @capacity == old @capacity
  claim @addresses.size == min(old @addresses.size + 1, @capacity)

  // Nothing is made up, and whatever is left out costs no more than any address that's kept.
  claim every kept in @addresses { kept == old address or (old @addresses).has(kept) }
  claim every cost: Int {
    if (old self).shuts_out(cost) { @shuts_out(cost) }
  }

  claim @addresses.has(old address) or @shuts_out(old address.cost)
  claim every earlier in old @addresses { @addresses.has(earlier) or @shuts_out(earlier.cost) }

  place = @addresses.find_where(kept => kept.cost < address.cost) else @addresses.size
  @addresses.insert(place, address)
  @addresses.truncate(@capacity)
}

test "it agrees with sorting them all" (costs: List<u8>, capacity: u8) {
  var costliest = Costliest.new(capacity % 5), offered = List<Address>()
  for line, cost in costs {
    address = Address { cost: cost % 8, line, largest_charge: :field(0), text: "" }
    if costliest.has_room_for(address.cost) { costliest.offer(address) }
    offered.push(address)
  }

  expect costliest.addresses == offered.sorted_by(each => -each.cost).first_items(capacity % 5)
}
