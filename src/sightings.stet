// The times that one fight or loop was seen, and the shortest of them.

// An example is shorter if it has fewer events, or as many in less time.
pub data Length is Ordered { events: Size, span: Duration }

// `last` is the step that completed it. It's certain if all of its links are.
pub data Sighting { last: Size, length: Length, is_certain: Bool }

pub type Sightings {
  pub readonly all: List<Sighting>,
  pub readonly shortest: Sighting,
  pub readonly is_certain: Bool,
}
  claim @all.has(@shortest)
  claim every sighting in @all { @shortest.length <= sighting.length }
  claim @is_certain == @all.any(sighting => sighting.is_certain)
  claim every later in 0..@all.size {
    every earlier in 0..later { @all[earlier].last < @all[later].last }
  }

pub fn Sightings.new(first: Sighting) -> Sightings {
  Sightings { all: [first], shortest: first, is_certain: first.is_certain }
}

pub fn Sightings.add(edit self, sighting: Sighting) {
  proved require every other in @all { other.last < sighting.last }
  claim @all == old @all + [sighting]

  @all.push(sighting)
  if sighting.length < @shortest.length { @shortest = sighting }
  @is_certain = @is_certain or sighting.is_certain
}

pub fn Sightings.latest(self) -> Sighting { @all[@all.size - 1] }

// Forgets those that ended at this step or later.
pub fn Sightings.forget_from(edit self, first: Size) {
  require @all[0].last < first
  claim every sighting: Sighting {
    @all.has(sighting) == ((old @all).has(sighting) and sighting.last < first)
  }

  kept = @all.partition_point(sighting => sighting.last < first)
  was_shortest_lost = @all[kept..].has(@shortest)
  @all.truncate(kept)
  if was_shortest_lost {
    @shortest = @all.min_by(sighting => sighting.length) else panic("some were kept")
  }

  @is_certain = @is_certain and @all.any(sighting => sighting.is_certain)
}
