test "an early station gives up the only solderer" {
  var staffing = Staffing.new(2)
  anyone = staffing.pool_of(BitSet.of([0, 1]))
  solderers = staffing.pool_of(BitSet.of([0]))
  first = staffing.add(staffing.empty_rota(), anyone, 1)
  expect staffing.room(first, solderers) == 1

  second = staffing.add(first, solderers, 1)
  expect staffing.room(second, anyone) == 0
  expect staffing.crews(second, [(anyone, 1), (solderers, 1)]) == [[1], [0]]
}

test "the same people are the same pool" {
  var staffing = Staffing.new(3)
  a = staffing.pool_of(BitSet.of([0, 1]))
  b = staffing.pool_of(BitSet.of([1, 2]))
  expect staffing.overlap(a, b) == staffing.pool_of(BitSet.of([1]))
}

// The bits of a mask stand for five workers.
type Mask = Int where 0 <= it < 32

fn members(mask: Int, spacing: Size = 1) -> List<Size> {
  [0, 1, 2, 3, 4].filter(bit => ((mask >> bit) & 1) == 1).map(bit => Size(bit * spacing))
}

// Hall's theorem: places can be filled unless some group of workers is asked for too many.
fn can_fill(masks: [Mask]) -> Bool {
  every group in 0..32 {
    masks.count(mask => (mask & group) == mask) <= members(group).size
  }
}

test "there's room exactly when the places could be filled" (masks: List<Mask>) {
  // A wide spacing puts the five in different words of a bit set.
  spacing: Size = each(1, 21, 32)
  var staffing = Staffing.new(4 * spacing + 1)
  var accepted = List<Mask>()
  var stations = List<(Pool, Int)>()
  var rota = staffing.empty_rota()
  for mask in masks {
    pool = staffing.pool_of(BitSet.of(members(mask, spacing)))
    room = staffing.room(rota, pool)
    expect can_fill(accepted + List.filled(room, mask))
    expect not can_fill(accepted + List.filled(room + 1, mask))
    if room > 0 {
      rota = staffing.add(rota, pool, 1)
      accepted.push(mask)
      stations.push((pool, 1))
    }
  }

  workers = staffing.crews(rota, stations).map(crew => crew[0])
  expect Set.of(workers).size == accepted.size
  for at, worker in workers { expect members(accepted[at], spacing).has(worker) }
}
