import ./choice { Status }
import ./plane { point }

fn words_for(statuses: [Status]) -> Text {
  still = point(0.0, 0.0)
  advise(statuses.map(status => Bird {
    home: :fern,
    status,
    position: still,
    velocity: still,
  })).words
}

test "the worst news comes first" {
  expect words_for([:descending(:fern), :straggling, :descending(:poppy)])
    == "Strangers are going down at Poppy!"
  expect words_for([:descending(:fern), :straggling, :straggling]).starts_with("2 stragglers are")
  expect words_for([:straggling]).starts_with("1 straggler is")
  expect words_for([:following, :descending(:fern)]).starts_with("Fern's birds are peeling away.")
  expect words_for([:following, :landed(:poppy)]).starts_with("Turn in open country")
}
