// Looks for a pen that needs each of its herders, and scores within a range.
//
// search.stet only meets pens that are as wide as their herders could make them. This tries all the
// others too, by chaining legs into fences. Eight lanes can be closed in a billion ways, so it only
// takes a leg if the score could still end up in range, and no herder is sure to be idle.
import ./bits { Bits }
import ./field { Cell, Field }
import ./legs { Leg, Survey, herd_bonus, starts_of }
import ./pen { Pen, has_idle_herder, needs_every_herder, points }
import ./search { routes_from_herd }
import ./sizes { max_cells }

pub data Wanted { field: Field, allowed: Size, low: Int, high: Int }
  where field.ground.size <= max_cells, not field.grid.is_edge(field.herd)

// A Bits has room for every score, with the herd's bonus and without.
claim herd_bonus + max_cells <= bits.capacity

pub spec fn is_wanted(wanted: Wanted, pen: Pen) -> Bool {
  pen.field == wanted.field
    and pen.herders.size <= wanted.allowed
    and wanted.low <= points(pen) <= wanted.high
    and needs_every_herder(pen)
}

// That this finds a pen whenever there is one is only tested.
pub fn find_pen(wanted: Wanted) -> Pen? {
  claim if result is some(pen) { is_wanted(wanted, pen) }

  field = wanted.field
  survey = Survey.of(field)
  contacts = Contacts.of(field, survey.clumps)
  for start in starts_of(field) {
    legs = survey.legs_from(start)
    hunt = Hunt { wanted, contacts, legs, prospects: prospects_of(wanted, legs) }
    var herders: List<Cell> = if field.is_grass(start.anchor) { [start.anchor] } else { [] }
    if hunt.complete(edit herders, 0, 0) is some(pen) { return pen }
  }

  none
}

// The search from one start.
type Hunt {
  wanted: read Wanted,
  contacts: read Contacts,
  legs: List<Leg>,
  prospects: List<List<Bits>>,
}

// For each number of spare herders and each leg, returns the areas so far that could still end in
// range. It forgets where earlier herders stood, so it may hope for too much, but never too little.
fn prospects_of(wanted: Wanted, legs: [Leg]) -> List<List<Bits>> {
  var goal = Bits.empty()
  for score in wanted.low..=wanted.high { goal.add(herd_bonus + score) }

  var prospects: List<List<Bits>> = [
    legs.map(leg => if leg.home is some(area) { goal.minus(area) } else { Bits.empty() }),
  ]
  for spare in 0..wanted.allowed {
    var wider = copy prospects[spare]
    for at, leg in legs {
      for stop in leg.stops {
        wider[at].add_all(prospects[spare][stop.next_leg].minus(stop.area))
      }
    }

    prospects.push(wider)
  }

  prospects
}

// Tries each way to finish a fence that has these herders, and has come to this leg.
fn Hunt.complete(self, edit herders: List<Cell>, leg: Size, area: Int) -> Pen? {
  claim if result is some(pen) { is_wanted(@wanted, pen) }

  if @prospects[0][leg].has(area) and check(@wanted, herders) is some(pen) { return pen }
  if herders.size >= @wanted.allowed or @contacts.is_ring(herders) { return none }

  barred = @contacts.barred_after(herders)
  prospects = @prospects[@wanted.allowed - herders.size - 1]
  for stop in @legs[leg].stops {
    if barred.has(stop.herder) or not prospects[stop.next_leg].has(area + stop.area) { continue }

    herders.push(stop.herder)
    if @complete(edit herders, stop.next_leg, area + stop.area) is some(pen) { return pen }
    _ = herders.pop()
  }

  none
}

fn check(wanted: Wanted, herders: [Cell]) -> Pen? {
  claim if result is some(pen) { is_wanted(wanted, pen) }

  pen = try Pen.close(wanted.field, herders)
  fits = herders.size <= wanted.allowed and wanted.low <= pen.score() <= wanted.high
  if fits and not has_idle_herder(pen) { pen } else { none }
}

// A fence that needs every herder is a ring with no short cut. So each herder is joined only to the
// one before and the one after, and no clump touches three of them.
type Contacts {
  shores: List<Bits>,    // for each clump, the cells that touch it
  joined: List<Bits>,    // for each cell, those that touch it or share a shore with it
  partners: List<Bits>,  // for each cell, those where a second herder would hold the herd
}

fn Contacts.of(field: Field, clumps: [Cell?]) -> Contacts {
  var shores = Map<Cell, Bits>()
  var joined = List.filled(clumps.size, Bits.empty())
  for cell in 0..clumps.size {
    for other in field.grid.block_around(cell) {
      joined[cell].add(other)
      if clumps[other] is some(clump) { shores.get_or_insert(clump, Bits.empty()).add(cell) }
    }
  }

  for _, shore in shores {
    for cell in 0..clumps.size {
      if shore.has(cell) { joined[cell].add_all(shore) }
    }
  }

  Contacts { shores: shores.values(), joined, partners: partners_of(field) }
}

fn partners_of(field: Field) -> List<Bits> {
  var partners = List.filled(field.ground.size, Bits.empty())
  routes = routes_from_herd(field)
  first = routes.first() else return partners
  for a in first.cells {
    for b in 0..partners.size {
      blocks_routes = routes.all(route => route.cells.has(a) or route.cells.has(b))
      if blocks_routes and Pen.close(field, [a, b]) is not none {
        partners[a].add(b)
        partners[b].add(a)
      }
    }
  }

  partners
}

// Whether the fence has come round, so that one more herder would leave someone idle.
fn Contacts.is_ring(self, herders: [Cell]) -> Bool {
  match herders {
    [] | [_] => false
    [first, second] => @partners[first].has(second)
    else => @joined[herders[0]].has(herders[herders.size - 1])
  }
}

// Returns cells where the next herder would leave someone idle.
fn Contacts.barred_after(self, herders: [Cell]) -> Bits {
  var barred = Bits.empty()
  if herders.size < 2 { return barred }

  (first, last) = (herders[0], herders[herders.size - 1])
  barred.add(first)
  barred.add_all(@partners[first])
  barred.add_all(@partners[last])
  for between in herders[1..herders.size - 1] { barred.add_all(@joined[between]) }
  if herders.size == 2 {
    for shore in @shores {
      if shore.has(first) and shore.has(last) { barred.add_all(shore) }
    }
  }

  barred
}
