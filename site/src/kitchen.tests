// The kitchen as a whole. kitchen_faucet.tests, kitchen_comb.tests and kitchen_glasses.tests try
// its parts. Only this test file may set those directly, so the helpers that do are here.
import ./faucet { Beat }
import ./setups { hold, rub }
import ./thread { Thread }

// A kitchen whose faucet is shut, with these things in it.
pub fn arranged(
  water: Stream = Stream(),
  held: Comb = Comb(layout.comb_rest),
  glasses: Glasses = Glasses(),
) -> Kitchen {
  Kitchen { faucet: Faucet(0), stream: water, comb: held, glasses }
}

pub fn with_comb(scene: Kitchen, held: Comb) -> Kitchen { Kitchen { ..scene, comb: held } }

pub fn soak_comb(edit scene: Kitchen) { scene.comb.soak() }

type Pixel = Int where 0 <= it <= 900

type Move =
  | open(Percent)
  | keep(Beat?)
  | tap
  | charge
  | dry
  | hold(Pixel, Pixel)
  | wait(u8)
  | slide(Tint, Place)
  | empty(Tint)
  | start(Challenge)

fn is_sound(thread: Thread) -> Bool {
  thread.joints.all(joint => joint.at.length() < 3000.0 and joint.velocity.length() < 1500.0)
    and thread.is_hanging == (thread.top().at.y < lip.y)
    and every slice in 0..thread.slices.size { 0.0 < thread.radius(slice) < 40.0 }
}

test "whatever is done to it, the water stays calm and accounted for" (moves: List<Move>) {
  var kitchen = Kitchen(55)
  for move in moves[..min(moves.size, 24)] {
    match move {
      :open(opening) => kitchen.faucet.opening = opening
      :keep(beat) => kitchen.faucet.beat = beat
      :tap => kitchen.faucet.tap()
      :charge => rub(edit kitchen, layout.sleeve)
      :dry => rub(edit kitchen, layout.towel)
      :hold(x, y) => hold(edit kitchen, F64(x), F64(y))
      :wait(ticks) => kitchen.flow(4 * Int(ticks))
      :slide(tint, place) => kitchen.slide_glass(tint, place)
      :empty(tint) => kitchen.empty_glass(tint)
      :start(challenge) => kitchen.start(challenge)
    }

    kitchen.flow(40)
    stream = kitchen.stream
    expect stream.falling().water + stream.landed.water == stream.water_poured
    Glasses { blue, amber, drained } = kitchen.glasses
    expect blue.water + amber.water + drained == stream.landed.water
    expect stream.threads.all(is_sound) and stream.drops.size < 150
    expect stream.drops.all(drop => drop.velocity.length() < 1500.0)
  }
}
