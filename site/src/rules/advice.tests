import ./choice { Status }
import ./plane { point }

fn words_for(statuses: [Status], has_whistle: Bool = false) -> Text {
  still = point(0.0, 0.0)
  birds = statuses.map(status => Bird { home: :fern, status, position: still, velocity: still })
  advise(birds, has_whistle).words
}

test "the worst news comes first" {
  expect words_for([:descending(:fern), :straggling, :descending(:poppy)])
    == "Strangers are going down at Poppy!"
  expect words_for([:descending(:fern), :straggling, :straggling]).starts_with("2 stragglers are")
  expect words_for([:straggling]).starts_with("1 straggler is")
  expect words_for([:following, :descending(:fern)]).starts_with("Fern's birds are peeling away.")
  expect words_for([:following, :landed(:poppy)]).starts_with("Turn in open country")
}

test "the advice about stragglers mentions the whistle until it's spent" {
  expect words_for([:straggling], has_whistle: true)
    == "1 straggler is circling. Whistle, or fly close to gather it."
  expect words_for([:straggling, :straggling], has_whistle: true)
    == "2 stragglers are circling. Whistle, or fly close to gather them."
  expect words_for([:straggling]) == "1 straggler is circling. Fly close to gather it."
}
