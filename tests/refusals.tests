import linecard { OfferRefusal, Refusal, Rhythm }

test "a refusal says why when it's printed" {
  expect "{Refusal.off_hook}" == "the phone is in use"
  expect "{Refusal.shorted}" == "the line is shorted"
  expect "{Refusal.already_called}" == "the phone is being called already"
  expect "{OfferRefusal.already_open}" == "an offer with that number is still open"
  expect "{OfferRefusal.nobody_free}" == "none of those phones is free"
}

fn problem_with(stretches: [Duration]) -> Text {
  _ = Rhythm.new(stretches) catch problem { return "{problem}" }
  "none"
}

test "so does a rhythm that can't be played" {
  expect problem_with([250ms, 4s]) == "each burst and pause has to be a positive multiple of 100 ms"
}
