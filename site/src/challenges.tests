import ./advice
import ./camera { Camera, Sight }
import ./faucet { Beat }
import ./glass { Catch, Place }
import ./kitchen { Kitchen }
import ./lessons { Progress }
import ./setups

// Each pair is a glass's little drops and its large ones.
fn holding(blue: (u8, u8), amber: (u8, u8)) -> Glasses {
  var glasses = Glasses()
  glasses.fill(:blue, Catch { little: blue.0, large: blue.1 }, 0)
  glasses.fill(:amber, Catch { little: amber.0, large: amber.1 }, 0)
  glasses
}

test "each challenge is won by just the counts that it asks for, in either glass" {
  cases: List<((u8, u8), (u8, u8), List<Challenge>)> = [
    ((19, 0), (19, 0), []),
    ((20, 0), (0, 0), [:little_only]),
    ((20, 1), (0, 20), []),
    ((20, 0), (0, 19), [:little_only]),
    ((20, 0), (1, 20), [:little_only]),
    ((19, 0), (0, 20), []),
    ((20, 0), (20, 0), [:little_only]),
    ((20, 0), (0, 20), [:little_only, :sort]),
    ((0, 9), (0, 30), []),
    ((30, 10), (0, 10), [:both_sides]),
  ]

  for (one, other, won) in cases {
    for glasses in [holding(one, other), holding(other, one)] {
      expect Challenge.all.filter(challenge => challenge.is_won(glasses)) == won
    }
  }
}

test "only a glass that's in the way has to be emptied" {
  cases: List<(Challenge, (u8, u8), (u8, u8), List<Tint>)> = [
    (:little_only, (0, 0), (0, 0), []),
    (:little_only, (0, 1), (0, 0), [:blue]),
    (:little_only, (5, 0), (0, 5), []),
    (:little_only, (1, 0), (12, 1), [:amber]),
    (:little_only, (12, 1), (0, 12), [:blue]),
    (:sort, (0, 30), (0, 0), []),
    (:sort, (5, 0), (1, 5), [:amber]),
    (:sort, (5, 1), (1, 5), [:blue, :amber]),
    (:sort, (0, 1), (0, 5), [:blue]),
    (:sort, (3, 0), (3, 0), [:amber]),
    (:both_sides, (5, 5), (5, 5), []),
  ]

  for (challenge, blue, amber, named) in cases {
    expect Tint.all.filter(tint => challenge.must_empty(holding(blue, amber), tint)) == named
  }
}

expect [0, 49, 50, 2899, 30_000].map(seconds) == ["0.0", "0.0", "0.1", "5.7", "60.0"]

const second = 500

// At a beat of 18, its little drops pass the rims near x = 344, and its large ones near 452.
fn sorting_stream(blue: Place = 368, amber: Place = 650, beat: Beat = 18) -> Kitchen {
  setups.teased(325.0, 220.0, opening: 60, beat: beat, blue: blue, amber: amber, ticks: 8 * second)
}

// The time of the win, if there is one within this many seconds.
fn play(edit scene: Kitchen, limit: Int) -> Int? {
  end = scene.ticks + limit * second
  while scene.contest.attempt is not none and scene.ticks < end { scene.flow(1) }
  scene.contest.win?.ticks
}

test "the sorting stream wins \"Little ones only\" in 5 to 7 seconds, whenever it's started" {
  var scene = sorting_stream()
  scene.flow(each(0..6) * 25)
  scene.start(:little_only)
  while scene.glasses.blue.little == 0 { scene.flow(1) }
  expect scene.glasses.blue.percent_full() == 1
  expect 5 * second <= (play(edit scene, 10) else 0) <= 7 * second
  blue = scene.glasses.blue
  expect (blue.little, blue.large, blue.percent_full()) == (20, 0, 3)
}

test "the time is the same in every view and at any frame rate, and a pause adds nothing" {
  var scene = sorting_stream(), camera = Camera(scene)
  scene.start(:little_only)
  var unwatched = copy scene
  camera.switch_to(each(Sight.eye, Sight.slow, Sight.strobe))
  frame_ms = each(7.0, 50.0)
  for _ in 0..8 { camera.watch(edit scene, frame_ms, 18) }
  for _ in 0..1000 { camera.hold(edit scene, 18) }
  for _ in 0..1000 {
    if scene.contest.attempt is not none { camera.watch(edit scene, frame_ms, 18) }
  }

  expect scene.contest.win is some(won) and won.ticks == play(edit unwatched, 10)
}

test "a slower win leaves the best time, and a quicker one replaces it" {
  var contest = Contest()
  for (ticks, best) in [(3000, 3000), (4000, 3000), (2900, 2900)] {
    contest.start(:little_only, 100)
    contest.judge(holding((20, 0), (0, 0)), 100 + ticks)
    expect contest.win == Win { challenge: :little_only, ticks, is_best: ticks == best }
    expect contest.best.size == 1 and contest.best.get(:little_only) == best
  }
}

test "\"Sort them\" is won with a glass under each file, and not with one under the large drops" {
  var sorted = sorting_stream(blue: 340, amber: 450), unsorted = sorting_stream(blue: 450)
  sorted.start(:sort)
  expect 5 * second <= (play(edit sorted, 10) else 0) <= 7 * second
  unsorted.start(:sort)
  expect play(edit unsorted, 15) is none
  Glasses { blue, amber, .. } = unsorted.glasses
  expect blue.large > 20 and blue.little == 0 and amber.water == 0
  unsorted.give_up()
  expect unsorted.contest == Contest()
}

test "at any beat at which the coach gives a hint for little drops, following it wins" {
  set_time_limit(120s)
  beat: Beat = each(faucet.quickest_beat..=faucet.slowest_beat)
  ready = sorting_stream(blue: 340, amber: 450, beat: beat)
  for challenge in [Challenge.little_only, Challenge.sort] {
    var scene = copy ready
    scene.start(challenge)
    is_hinting = advice.snag(Progress(), scene, false) is none
    expect not is_hinting or play(edit scene, 7) is not none

    // That's every beat from 3.3 taps a second up.
    expect is_hinting or beat > 19
  }
}

test "being asked for a faster beat doesn't stop a win" {
  var scene = sorting_stream(blue: 340, amber: 450, beat: 20)
  scene.start(:little_only)
  expect advice.snag(Progress(), scene, false) == :too_slow and play(edit scene, 10) is not none
}

test "a straight stream gives over 20 of each size in ten seconds, which wins nothing" {
  var scene = setups.running(60, beat: 18)
  scene.slide_glass(:blue, 500)
  scene.start(:little_only)
  expect play(edit scene, 10) is none
  expect scene.glasses.blue.little > 20 and scene.glasses.blue.large > 20
}

test "a glass that has had a large drop has to be emptied, and the clock runs on" {
  var scene = sorting_stream(blue: 450)
  scene.start(:little_only)
  scene.flow(2 * second)
  scene.slide_glass(:blue, 340)
  expect play(edit scene, 10) is none and Challenge.little_only.must_empty(scene.glasses, :blue)
  scene.empty_glass(:blue)
  expect 17 * second < (play(edit scene, 10) else 0) < 19 * second
}

// The sorting stream, with a large drop inside blue that has just been slid away from the rest.
fn with_stowaway(delay: Int) -> Kitchen {
  var scene = sorting_stream(blue: 450)
  scene.flow(delay)
  while not scene.stream.drops.any(drop => drop.is_large() and drop.side == :inside(:blue)) {
    scene.flow(1)
  }

  scene.slide_glass(:blue, 340)
  scene
}

test "a large drop that came along in a glass is drained with its water, and never counted" {
  var scene = with_stowaway(each(0..6) * 25)
  inside = scene.stream.drops.filter(drop => drop.side == :inside(:blue))
  due = scene.glasses.drained + scene.glasses.blue.water + inside.sum(drop => Int(drop.load.water))
  others = scene.stream.drops.filter(drop => drop.side != :inside(:blue))
  scene.empty_glass(:blue)
  expect scene.glasses.drained == due and scene.stream.drops == others
  scene.flow(5 * second)
  expect scene.glasses.blue.large == 0 and scene.glasses.blue.little > 10
}

test "a large drop that came along in a glass doesn't spoil \"Little ones only\"" {
  var scene = with_stowaway(each(0..30) * 5)
  scene.start(:little_only)
  expect 5 * second <= (play(edit scene, 10) else 0) <= 7 * second
}

test "restarting empties both glasses and starts the clock again" {
  var scene = sorting_stream(blue: 340, amber: 450)
  scene.start(:sort)
  scene.flow(4 * second)
  scene.start(:sort)
  expect scene.glasses.blue.water == 0 and scene.glasses.amber.water == 0
  expect 5 * second <= (play(edit scene, 10) else 0) <= 7 * second
}

test "a scattered stream wins \"Both sides\" within 30 seconds" {
  var scene = setups.running(60)
  setups.tease(edit scene, 210.0, 466.0)
  for step in 1..=49 {
    setups.hold(edit scene, 210.0 + 3.0 * F64(step), 466.0)
    scene.flow(10)
  }

  scene.flow(each(0..10) * second)
  scene.start(:both_sides)
  expect play(edit scene, 30) is not none
}

test "\"Both sides\" stands the glasses from anywhere, and locks them until it ends" (
  blue: Place,
  amber: Place,
) {
  var scene = Kitchen(0)
  setups.stand_glasses(edit scene, blue, amber)
  scene.start(:both_sides)
  scene.slide_glass(:blue, 250)
  scene.slide_glass(:amber, 700)
  expect (scene.glasses.blue.place, scene.glasses.amber.place) == (440, 560)
  if each(false, true) { scene.give_up() } else { scene.start(:sort) }
  scene.slide_glass(:blue, 250)
  expect (scene.glasses.blue.place, scene.glasses.amber.place) == (250, 560)
}

// A new page's trickle that has been opened up, and has fallen on the glasses for six seconds.
fn straight_stream(blue: Place, amber: Place, beat: Beat?) -> Kitchen {
  var scene = setups.running(10)
  scene.faucet.opening = 60
  scene.faucet.beat = beat
  setups.stand_glasses(edit scene, blue, amber)
  scene.flow(6 * second)
  scene
}

test "a straight stream on the walls of two glasses all goes into blue, and isn't sorted" {
  beat: Beat? = each(some(19), some(24), none)
  var scene = straight_stream(450, 550, beat)
  scene.start(:sort)
  drained = copy scene.glasses.drained
  expect play(edit scene, 10) is none
  Glasses { blue, amber, .. } = scene.glasses
  expect (amber.water, amber.little, amber.large) == (0, 0, 0)
  expect not blue.is_full() and scene.glasses.drained == drained
  if beat == 19 { expect 31 <= blue.little <= 34 and 31 <= blue.large <= 34 }
}

test "a straight stream on one glass's wall all goes into it, and one that's a pixel out drains" {
  (blue, amber, catcher) = each(
    (450, 650, some(Tint.blue)),
    (550, 650, some(Tint.blue)),
    (250, 450, some(Tint.amber)),
    (250, 550, some(Tint.amber)),
    (449, 650, none),
  )

  var scene = straight_stream(blue, amber, 15)
  scene.start(:little_only)
  before = copy scene.stream.landed.water
  expect play(edit scene, 10) is none
  for tint in Tint.all {
    expect scene.glasses.get(tint).water
      == if tint == catcher { scene.stream.landed.water - before } else { 0 }
  }

  expect play(edit scene, 10) is none
}
