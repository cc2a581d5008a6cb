// What the panel shows beside the final map.
import icons { Icon }

import ./counts { LoftTable, Totals }
import ./final_map
import ./game
import ./rules/score { Rosette, Score }

table verdict(rosette: Rosette?) -> Str {
  some(:gold)   => "Every bird home"
  some(:silver) => "Very nearly all"
  some(:bronze) => "Most of them made it"
  none          => "Empty perches tonight"
}

fn next_goal(score: Score) -> Text {
  next = Rosette.all.last_where(rosette => rosette.birds_home > score.home)
    else return "Skim the rings for a faster time."

  "{next.birds_home - score.home} more for {next.name}."
}

pub view Results() {
  live score = game.race.score()

  // If a button took the focus, a key that was meant for the race could throw the map away.
  <div class="verdict" role="status" tabindex="-1" autofocus>
    <h2>{verdict(@score.rosette())}</h2>
    <p>
      if @score.rosette() is some(rosette) { <RosetteBadge rosette={rosette}/>" " }
      "{@score.home} home in {@score.time()}. "
      if game.is_new_record { "That's your best yet. " }
      {next_goal(@score)}
    </p>
  </div>
  <Totals/>
  <button class="primary start" on.click={game.start()}>"Fly it again"</button>
  <div class="buttons">
    <button on.click={game.show(game.race.course)}><Icon name={icons.map}/>"Courses"</button>
    <button disabled={not final_map.is_painted} on.click={final_map.save_picture()}>
      <Icon name={icons.download}/>"Save the map"
    </button>
  </div>
  <LoftTable/>
}

pub view RosetteBadge(rosette: Rosette) {
  <span class="rosette rosette-{rosette.name}"><Icon name={icons.award}/>{rosette.label}</span>
}
