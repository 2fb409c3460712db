// Keeps track of whether the stations chosen so far can all be given qualified workers.
//
// The search never picks a worker for a station. It only says which pool the worker has to come
// from, and people are moved around to make room. So an early station can't use up the one person
// that a later one needs, if someone else could have stood there.
import bitset { BitSet }

// A set of workers, such as those who can do all of a station's tasks.
pub type Pool = index of Staffing.pools

// The places that have to be filled so far, and one way to fill them.
pub type Rota = index of Staffing.rotas

// For each worker, the pool of the place that they fill.
type Places = List<Pool?>

// The search asks the same few questions millions of times, so every answer is kept.
pub type Staffing {
  worker_count: Size,
  pools: List<BitSet> = [],
  pool_ids: Map<List<u64>, Pool> = Map(),
  overlaps: Map<(Pool, Pool), Pool> = Map(),
  rotas: List<Places> = [],
  rota_ids: Map<List<Pool>, Rota> = Map(),
  additions: Map<(Rota, Pool, Int), Rota> = Map(),
  rooms: Map<(Rota, Pool), Int> = Map(),
  pub readonly effort: Int = 0,  // roughly, how many workers have been looked at
}

pub fn Staffing.new(worker_count: Size) -> Staffing { Staffing { worker_count } }

pub fn Staffing.pool_of(edit self, take workers: BitSet) -> Pool {
  if @pool_ids.get(workers.key()) is some(known) { return known }

  key = copy workers.key()
  @pools.push(workers)
  pool = Pool.at(@pools, @pools.size - 1)
  @pool_ids[key] = pool
  pool
}

pub fn Staffing.is_in(self, pool: Pool, worker: Size) -> Bool { @pools[pool].has(worker) }

// Returns the pool of those who are in both.
pub fn Staffing.overlap(edit self, a: Pool, b: Pool) -> Pool {
  if a == b { return a }
  if @overlaps.get((a, b)) is some(known) { return known }

  var both = copy @pools[a]
  both.retain_all(@pools[b])
  pool = @pool_of(both)
  @overlaps[(a, b)] = pool
  pool
}

pub fn Staffing.empty_rota(edit self) -> Rota { @rota_of(List.filled(@worker_count, none)) }

// Returns how many more places from this pool could be filled.
pub fn Staffing.room(edit self, rota: Rota, pool: Pool) -> Int {
  if @rooms.get((rota, pool)) is some(known) { return known }

  var places = copy @rotas[rota]
  room = @fill(edit places, pool, @worker_count)
  @rooms[(rota, pool)] = room
  room
}

// There has to be room for these people.
pub fn Staffing.add(edit self, rota: Rota, pool: Pool, people: Int) -> Rota {
  if @additions.get((rota, pool, people)) is some(known) { return known }

  var places = copy @rotas[rota]
  if @fill(edit places, pool, people) < people { panic("the caller asked whether there was room") }
  added = @rota_of(places)
  @additions[(rota, pool, people)] = added
  added
}

// Names the workers of each station. The rota has to be the one that these stations add up to.
pub fn Staffing.crews(self, rota: Rota, stations: [(Pool, Int)]) -> List<List<Size>> {
  var places = copy @rotas[rota], crews = List<List<Size>>()
  for (pool, people) in stations {
    var crew = List<Size>()
    for _ in 0..people {
      worker = places.find_where(place => place == pool) else panic("the rota fills every place")
      places[worker] = none
      crew.push(worker)
    }

    crews.push(crew)
  }

  crews
}

// Two rotas with the same places are the same, whoever fills them.
fn Staffing.rota_of(edit self, take places: Places) -> Rota {
  @effort += 8 * places.size
  key = places.filter_map(place => place).sorted()
  if @rota_ids.get(key) is some(known) { return known }

  @rotas.push(places)
  rota = Rota.at(@rotas, @rotas.size - 1)
  @rota_ids[key] = rota
  rota
}

// Fills as many as it can of the wanted places, and returns how many that was.
fn Staffing.fill(edit self, edit places: Places, pool: Pool, wanted: Int) -> Int {
  var filled = 0
  for worker in @pools[pool].iter() {
    if filled < wanted and places[worker] is none {
      places[worker] = pool
      filled += 1
    }
  }

  @effort += places.size
  if filled == wanted { return filled }

  var recruiter = Recruiter(places)
  while filled < wanted {
    is_found = recruiter.start(@pools, edit places, pool)
    @effort += recruiter.asked.count() * places.size / 4
    if not is_found { break }
    filled += 1
  }

  filled
}

// Workers are kept as bits, since on a large line most of the time goes on looking for the next one
// to try.
type Recruiter {
  free: List<u64>,
  tried: List<u64>,  // those whose pool has been asked for someone to take over from them
  asked: BitSet = BitSet.new(),
}

fn Recruiter.new(places: Places) -> Recruiter {
  words = places.size.ceil_div(64)
  var free = List<u64>.filled(words, 0)
  for worker, place in places {
    if place is none { free[worker / 64] |= u64(1) << (worker % 64) }
  }

  Recruiter { free, tried: List.filled(words, u64(0)) }
}

fn Recruiter.start(edit self, pools: [BitSet], edit places: Places, pool: Pool) -> Bool {
  @asked.clear()
  for edit word in @tried { word = 0 }
  @asked.add(Int(pool))
  @recruit(pools, edit places, pool)
}

// Finds one more worker from the pool: someone who is free, or whose place another can take over.
// This is an augmenting path, as in any bipartite matching.
fn Recruiter.recruit(edit self, pools: [BitSet], edit places: Places, pool: Pool) -> Bool {
  members = pools[Int(pool)].key()
  for at, word in members {
    free = word & @free[at]
    if free == 0 { continue }
    @free[at] ^= u64(1) << free.trailing_zeros()
    places[64 * at + free.trailing_zeros()] = pool
    return true
  }

  for at, word in members {
    while (word & ~@tried[at]) != 0 {
      bit = (word & ~@tried[at]).trailing_zeros()
      @tried[at] |= u64(1) << bit
      worker = 64 * at + bit
      held = places[worker] else panic("nobody in this pool is free")
      if @asked.add(Int(held)) and @recruit(pools, edit places, held) {
        places[worker] = pool
        return true
      }
    }
  }

  false
}
