// Droplets of whey that the curd squeezes out. They're only water, so the ledgers leave them out.
import random { Rng }
import shading { Vec2, vec2 }
import ./bins { Bins }
import ./body { Body }
import ./flow { Flow }
import ./sieve { Sieve }
import ./specks { Speck }
import ./time { tick_seconds }
import ./vessel

const lifetime: F32 = 2

// `age` runs from 0 to 1.
pub data Droplet { body: Body, heading: Vec2, age: F32 = 0 }

// A cut face weeps for as long as it's still tightening.
pub fn weep(edit droplets: List<Droplet>, protein: [Speck], nearby: Bins, edit rng: Rng) {
  for speck in protein {
    if not speck.is_on_cut() or not rng.chance(F64((1 - speck.tightness) * speck.curdled) * 0.09) {
      continue
    }

    var outward = Vec2.zero()
    nearby.each_near(speck.body.at, 1.4, other => {
      outward += speck.body.at - protein[other].body.at
    })

    droplets.push(Droplet {
      body: Body.resting(speck.body.at),
      heading: outward.normalize_or_zero(),
    })
  }
}

pub fn step(edit droplets: List<Droplet>, flow: Flow) {
  for edit droplet in droplets {
    droplet.age += tick_seconds / lifetime
    droplet.body.drift(flow, droplet.heading * (1.6 * (1 - droplet.age)) + vec2(0, -0.7))
    droplet.body.at = vessel.pot.confine(droplet.body.at, 0.2)
  }

  droplets.retain(droplet => droplet.age < 1)
}

// Curd drips once it's out of the pot.
pub fn drain(edit droplets: List<Droplet>, protein: [Speck], sieve: Sieve, edit rng: Rng) {
  wetness = sieve.wetness()
  for speck in protein {
    if speck.is_lifted(sieve) and rng.chance(F64(wetness * (1.2 - speck.tightness)) * 0.04) {
      droplets.push(Droplet { body: Body.resting(speck.body.at), heading: Vec2.zero() })
    }
  }
}
