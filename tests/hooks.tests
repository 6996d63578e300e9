import ./office { new_office }

test "an agent lifts a phone, taps its hook and hangs up" {
  var office = new_office()
  office.card.phones[3].is_lifted = true
  expect office.news_until(500) == "3 lifted at 20"
  office.card.phones[3].is_lifted = false
  expect office.news_until(1100) == ""
  office.card.phones[3].is_lifted = true
  expect office.news_until(4100) == "3 flashed at 1120"
  expect office.driver.is_off_hook(3)
  office.card.phones[3].is_lifted = false
  expect office.news_until(7100) == "3 hung_up at 5200"
  expect not office.driver.is_off_hook(3)
}

test "a surge neither lengthens a break nor shortens it" {
  var office = new_office()
  office.card.phones[3].is_lifted = true
  expect office.news_until(100) == "3 lifted at 20"
  office.card.phones[3].is_lifted = false
  expect office.news_until(700) == ""
  office.card.phones[3].is_shorted = true
  expect office.news_until(749) == ""
  office.card.phones[3].is_shorted = false
  expect office.news_until(3749) == "3 hung_up at 1249"
}

test "no event is dropped when every line has one on the same tick" {
  var office = new_office()
  for edit phone in office.card.phones { phone.is_lifted = true }
  expect office.news_until(100) == List.filled_by(32, line => "{line} lifted at 20").join(", ")
}
