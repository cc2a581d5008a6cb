// The list of courses to choose from.
import ./game
import ./library
import ./results { RosetteBadge }
import ./rules/course { Course, the_four }

pub view Courses() {
  <div class="courses" role="group" aria-label="Courses">
    for course in the_four key course.key() { <Choice course={course}/> }
    for entry in library.shelf.entries key entry.key { <Choice course={:made(entry.design)}/> }
  </div>
}

view Choice(course: Course) {
  live best = game.records.best_on(course)

  <button class="plain" aria-pressed={course == game.race.course} on.click={library.choose(course)}>
    <strong>{course.title()}</strong>
    if @best?.rosette() is some(rosette) { <RosetteBadge rosette={rosette}/> }
    if course.blurb() is some(blurb) { <small>{blurb}</small> }
    if @best is some(score) {
      <small class="record">"Your best: {score.home} home in {score.time()}"</small>
    }
  </button>
}
