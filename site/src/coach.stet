// Says what to try next, or what has gone wrong.
import ./advice
import ./bench
import ./challenges { Challenge }
import ./glass { Tint }
import ./lessons { Lesson }

pub view Coach() {
  live done = Lesson.all.count(lesson => bench.progress.has_done(lesson))

  <section
    class="coach"
    aria-label="What to try"
    class.snag={bench.topic is :snag(_)}
    class.challenged={bench.challenge is not none}
  >
    <div role="status">
      match bench.topic {
        :snag(snag) => {
          <h2>{snag.title}</h2>
          <p>
            {snag.advice}
            if snag == :too_close {
              " " <b>"Empty {named(advice.glasses_too_close(bench.kitchen))}."</b>
            }
          </p>
        }
        :challenge(challenge) => <Brief challenge={challenge}/>
        :lesson(lesson) => {
          <h2>{lesson.title}</h2>
          <p>{lesson.advice}</p>
        }
        :free_play => {
          <h2>"The kitchen is yours"</h2>
          <p>
            "Race the clock in one of the three challenges below. Then go and try it at a real sink."
          </p>
        }
      }
    </div>
    // These change too often to be read out, so they're outside the status.
    if bench.challenge is not none {
      <ul class="counts">
        for tint in Tint.all {
          <li class="tint-{tint.name}">
            <b>"{tint.label}: "</b>
            {bench.kitchen.glasses.get(tint).counts_in_words()}
          </li>
        }
      </ul>
    }
    <div class="beads" role="img" aria-label="{@done} of {Lesson.all.size} done">
      for lesson in Lesson.all {
        <span title={lesson.title} class.done={bench.progress.has_done(lesson)}></span>
      }
    </div>
  </section>
}

view Brief(challenge: Challenge) {
  live spoiled = Tint.all.filter(tint => challenge.must_empty(bench.kitchen.glasses, tint))

  <h2>{challenge.title}</h2>
  <p>{challenge.goal}</p>
  <p class="hint">{challenge.hint}</p>
  if not @spoiled.is_empty() { <p><b>"A wrong drop! Empty {named(@spoiled)}."</b></p> }
}

fn named(tints: [Tint]) -> Text {
  if tints is [tint] { "the {tint.name} glass" } else { "both glasses" }
}
