// The list of courses to choose from.
import icons { Icon }

import ./game
import ./library
import ./maker
import ./results { RosetteBadge }
import ./rules/course { Course, the_four }
import ./rules/record_key { key_of }
import ./sending { CopyLink }

pub view Courses() {
  <div class="courses" role="group" aria-label="Courses">
    for course in the_four key key_of(course) { <Choice course={course}/> }
    for entry in library.shelf.entries key entry.key {
      <Choice course={:made(entry.design)}/>
      if entry == library.chosen {
        <div class="buttons">
          <button on.click={maker.open_to_edit(entry)}><Icon name={icons.pencil}/>"Edit"</button>
          <CopyLink design={entry.design}/>
          <button on.click={library.ask_to_remove(entry)}>
            <Icon name={icons.trash}/>"Remove"
          </button>
        </div>
      }
    }
  </div>
}

pub view Choice(course: Course) {
  live best = game.records.best_on(course)

  <button
    class="plain choice"
    aria-pressed={course == game.race.course}
    on.click={library.choose(course)}
  >
    <strong>{course.title()}</strong>
    if @best?.rosette() is some(rosette) { <RosetteBadge rosette={rosette}/> }
    if course.blurb() is some(blurb) { <small>{blurb}</small> }
    if @best is some(score) {
      <small class="record">"Your best: {score.home} home in {score.time()}"</small>
    }
  </button>
}
