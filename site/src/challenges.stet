// Things to aim for with the two glasses, how to tell that each is won, and the times.
import ./glass { Glass, Glasses, Tint }
import ./motion

pub table Challenge | title: Str         | goal: Str | hint: Str {
  little_only       | "Little ones only" | "Catch 20 little drops in one glass, and no large one." | "Keep a beat and hold the comb high. Little drops fly much further than large ones."
  sort              | "Sort them"        | "Catch 20 little drops in one glass and 20 large in the other, with no strays." | "Keep a beat and hold the comb high. Put a glass under each string of drops."
  both_sides        | "Both sides"       | "Catch 10 large drops in each glass. They're locked in place." | "Stop the beat, and ease the comb in beside the break. The drops repel each other."
}

// Where "Both sides" stands the glasses.
pub const blue_station = 440
pub const amber_station = 560

const ticks_per_tenth = 50

expect F64(ticks_per_tenth) * motion.tick_seconds == 0.1

// Some of the water's time, as a stopwatch would show it.
pub fn seconds(ticks: Int) -> Text {
  "{ticks / ticks_per_tenth / 10}.{ticks / ticks_per_tenth % 10}"
}

fn has_little_ones(tumbler: Glass) -> Bool { tumbler.little >= 20 and tumbler.large == 0 }
fn has_large_ones(tumbler: Glass) -> Bool { tumbler.large >= 20 and tumbler.little == 0 }

pub fn Challenge.is_won(self, glasses: Glasses) -> Bool {
  // Nothing is won with under 20 drops, and only "Both sides" with both sizes in each glass.
  claim if result {
    glasses.blue.little + glasses.blue.large + glasses.amber.little + glasses.amber.large >= 20
  }

  claim if result and self != :both_sides {
    not (is_mixed(glasses.blue) and is_mixed(glasses.amber))
  }

  Glasses { blue, amber, .. } = glasses
  match self {
    :little_only => has_little_ones(blue) or has_little_ones(amber)
    :sort => (has_little_ones(blue) and has_large_ones(amber))
      or (has_large_ones(blue) and has_little_ones(amber))
    :both_sides => blue.large >= 10 and amber.large >= 10
  }
}

fn drops_in(tumbler: Glass) -> Int { tumbler.little + tumbler.large }
fn is_mixed(tumbler: Glass) -> Bool { tumbler.little > 0 and tumbler.large > 0 }

// Whether a wrong drop means that this glass has to be emptied.
pub fn Challenge.must_empty(self, glasses: Glasses, tint: Tint) -> Bool {
  (own, other) = (glasses.get(tint), glasses.get(tint.other()))
  match self {
    // Large drops do no harm in a spare glass, while the other is catching the little ones.
    :little_only => own.large > 0 and own.little >= other.little
    :sort => {
      is_same_size = (own.little > 0 and other.little > 0) or (own.large > 0 and other.large > 0)
      is_behind =
        drops_in(own) < drops_in(other) or (drops_in(own) == drops_in(other) and tint == :amber)
      is_mixed(own) or (is_same_size and is_behind and not is_mixed(other))
    }
    :both_sides => false
  }
}

// Whether catching more of the right drops would be enough to win.
spec fn can_be_won(challenge: Challenge, glasses: Glasses) -> Bool {
  match challenge {
    :little_only => glasses.blue.large == 0 or glasses.amber.large == 0
    :sort => (glasses.blue.large == 0 and glasses.amber.little == 0)
      or (glasses.blue.little == 0 and glasses.amber.large == 0)
    :both_sides => true
  }
}

// Nobody is left trying at a challenge that can't be won, or told to throw away a good catch.
pub proof fn emptying_is_asked_for(challenge: Challenge, glasses: Glasses) {
  spec is_asked = any tint: Tint { challenge.must_empty(glasses, tint) }
  claim is_asked or can_be_won(challenge, glasses)
  claim if is_asked and challenge != :little_only { not can_be_won(challenge, glasses) }
  claim every tint: Tint {
    if challenge == :little_only and challenge.must_empty(glasses, tint) {
      glasses.get(tint).large > 0
    }
  }
}

pub data Attempt { challenge: Challenge, started_at: Int }
pub data Win { challenge: Challenge, ticks: Int, is_best: Bool }

// Its times are in the water's ticks.
pub type Contest {
  pub readonly attempt: Attempt? = none,
  // How the latest attempt ended, if it was won.
  pub readonly win: Win? = none,
  pub readonly best: Map<Challenge, Int> = Map(),
}
  claim @attempt is none or @win is none

pub fn Contest.new() -> Contest { Contest {} }

pub fn Contest.running(self) -> Challenge? { @attempt?.challenge }

pub fn Contest.locks_glasses(self) -> Bool { @running() == :both_sides }

pub fn Contest.start(edit self, challenge: Challenge, now: Int) {
  claim @attempt == Attempt { challenge, started_at: now } and identical(@best, old @best)

  @attempt = Attempt { challenge, started_at: now }
  @win = none
}

pub fn Contest.give_up(edit self) {
  claim identical(self, Contest { ..old self, attempt: none })

  @attempt = none
}

// Ends the attempt if it's won.
pub fn Contest.judge(edit self, glasses: Glasses, now: Int) {
  claim if old @attempt is some(tried) and tried.challenge.is_won(glasses) {
    @attempt is none
      and @win is some(won)
      and won.challenge == tried.challenge
      and won.ticks == now - tried.started_at
      and @best.get(won.challenge) == min(won.ticks, (old @best).get(won.challenge) else won.ticks)
  } else {
    identical(self, old self)
  }

  // No best time is ever lost or made slower, and only a win at that challenge changes it.
  claim every challenge, ticks in old @best { @best.get(challenge) is some(kept) and kept <= ticks }
  claim every challenge: Challenge {
    (old self).running() == challenge or @best.get(challenge) == (old @best).get(challenge)
  }

  Attempt { challenge, started_at } = copy @attempt else return
  if not challenge.is_won(glasses) { return }
  ticks = now - started_at
  is_best = not (@best.get(challenge) is some(record) and record <= ticks)
  if is_best { @best[challenge] = ticks }
  @attempt = none
  @win = Win { challenge, ticks, is_best }
}
