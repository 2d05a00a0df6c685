// The search for a chain of bonds from one wall of the pot to the other. Specks are known by their
// numbers, and `walls` says which wall each one clings to, if any.

pub type Wall = left | right

// `born` is the tick at which the two specks joined, and `length` is how far apart they were.
pub data Bond { a: Size, b: Size, born: Int = 0, length: Int = 0 }

pub spec fn are_bonded(bonds: [Bond], one: Int, other: Int) -> Bool {
  any bond in bonds {
    (bond.a == one and bond.b == other) or (bond.a == other and bond.b == one)
  }
}

// The chain begins on the right wall and ends on the left, and each speck is bonded to the next.
pub spec fn spans(chain: [Size], bonds: [Bond], walls: [Wall?]) -> Bool {
  chain.size > 0
    and (every speck in chain { speck < walls.size })
    and walls[chain[0]] == Wall.right
    and walls[chain[chain.size - 1]] == Wall.left
    and every k in 1..chain.size { are_bonded(bonds, chain[k - 1], chain[k]) }
}

// How the search got to a speck: `hops` bonds from the left wall, and last from the speck `from`.
data Route { from: Size, hops: Int }

// Each route begins at the left wall, or follows a bond from a speck with a shorter route.
spec fn lead_back(routes: [Route?], bonds: [Bond], walls: [Wall?]) -> Bool {
  routes.size == walls.size and every speck in 0..routes.size {
    if routes[speck] is some(route) {
      route.hops >= 0
        and if route.hops == 0 {
          walls[speck] == Wall.left
        } else {
          route.from < routes.size
            and are_bonded(bonds, speck, route.from)
            and routes[route.from] is some(earlier)
            and earlier.hops < route.hops
        }
    }
  }
}

spec fn cover_left_wall(routes: [Route?], walls: [Wall?]) -> Bool {
  every speck, wall in walls { wall != Wall.left or routes.get(speck) is some(some(_)) }
}

// The whole left wall has been reached, and no bond leads anywhere new.
spec fn are_complete(routes: [Route?], bonds: [Bond], walls: [Wall?]) -> Bool {
  routes.size == walls.size and cover_left_wall(routes, walls) and every bond in bonds {
    bond.a < routes.size
      and bond.b < routes.size
      and (routes[bond.a] is none) == (routes[bond.b] is none)
  }
}

// Returns a chain that spans the pot, and returns none only if there's no such chain.
pub fn find(bonds: [Bond], walls: [Wall?]) -> List<Size>? {
  proved require every bond in bonds { bond.a < walls.size and bond.b < walls.size }
  claim if result is some(chain) { spans(chain, bonds, walls) }
  claim if result is none {
    every chain: List<Size> { not spans(chain, bonds, walls) }
  }

  routes = explore(bonds, walls)
  for speck, wall in walls {
    if wall == Wall.right and routes[speck] is not none {
      return walk_back(speck, routes, bonds, walls)
    }
  }

  prove every chain: List<Size> {
    if spans(chain, bonds, walls) { routes[chain[0]] is not none }
  } by {
    reaches_all_of(chain, 0, routes, bonds, walls)
  }

  none
}

// Spreads out from the left wall by one bond at a time, so that each route is a shortest one.
fn explore(bonds: [Bond], walls: [Wall?]) -> List<Route?> {
  proved require every bond in bonds { bond.a < walls.size and bond.b < walls.size }
  claim lead_back(result, bonds, walls) and are_complete(result, bonds, walls)

  var routes =
    walls.map(wall => if wall == Wall.left { some(Route { from: 0, hops: 0 }) } else { none })
  var hops = 0
  loop {
    invariant lead_back(routes, bonds, walls) and cover_left_wall(routes, walls)

    hops += 1
    var has_grown = false
    for k, bond in bonds {
      invariant every route in routes {
        (route?.hops else 0) <= if has_grown { hops } else { hops - 1 }
      }

      invariant has_grown
        or every done in bonds[..k] { (routes[done.a] is none) == (routes[done.b] is none) }

      (from, to) = if routes[bond.a] is none { (bond.b, bond.a) } else { (bond.a, bond.b) }
      if routes[to] is none and routes[from] is some(route) and route.hops < hops {
        routes[to] = Route { from, hops }
        has_grown = true
      }
    }

    if not has_grown { return routes }
  }
}

fn walk_back(start: Size, routes: [Route?], bonds: [Bond], walls: [Wall?]) -> List<Size> {
  proved require lead_back(routes, bonds, walls)
  proved require start < walls.size and walls[start] == Wall.right and routes[start] is not none
  claim spans(result, bonds, walls)

  var chain: List<Size> = [start], speck = start
  while routes[speck] is some(route) and route.hops > 0 {
    invariant chain.size > 0 and chain[0] == start and chain[chain.size - 1] == speck

    speck = route.from
    chain.push(speck)
  }

  chain
}

proof fn reaches_all_of(chain: [Size], k: Size, routes: [Route?], bonds: [Bond], walls: [Wall?]) {
  require spans(chain, bonds, walls) and are_complete(routes, bonds, walls) and k < chain.size
  claim routes[chain[k]] is not none
  decreases chain.size - k

  if k + 1 < chain.size { reaches_all_of(chain, k + 1, routes, bonds, walls) }
}
