// The list of courses to choose from.
import ./game
import ./rules/course { Course }

pub view Courses() {
  <div class="courses" role="group" aria-label="Courses">
    for course in Course.all {
      <button class="plain" aria-pressed={course == game.race.course} on.click={game.show(course)}>
        <strong>{course.title}</strong>
        <small>{course.blurb}</small>
      </button>
    }
  </div>
}
