// Says what to try next, or what has gone wrong.
import ./bench
import ./glass { Tint }
import ./lessons { Lesson }

pub view Coach() {
  live done = Lesson.all.count(lesson => bench.progress.has_done(lesson))

  <section class="coach" aria-label="What to try" class.snag={bench.snag is not none}>
    <div role="status">
      if bench.snag is some(snag) {
        <h2>{snag.title}</h2>
        <p>
          {snag.advice}
          if snag == :too_close {
            " " <b>"Empty {named(lessons.too_close(bench.kitchen))}."</b>
          }
        </p>
      } else if bench.lesson is some(lesson) {
        <h2>{lesson.title}</h2>
        <p>{lesson.advice}</p>
      } else {
        <h2>"The kitchen is yours"</h2>
        <p>
          "Try a thinner stream, a slower beat or a damp day. Then go and try it at a real sink."
        </p>
      }
    </div>
    <div class="beads" role="img" aria-label="{@done} of {Lesson.all.size} done">
      for lesson in Lesson.all {
        <span title={lesson.title} class.done={bench.progress.has_done(lesson)}></span>
      }
    </div>
  </section>
}

fn named(tints: [Tint]) -> Text {
  if tints is [tint] { "the {tint.name} glass" } else { "both glasses" }
}
