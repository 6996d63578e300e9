import ./office { Office }

test "an agent lifts a phone, taps its hook and hangs up" {
  var office = Office.new()
  office.card.phones[3].is_lifted = true
  expect office.run(500) == "3 lifted at 20"
  office.card.phones[3].is_lifted = false
  expect office.run(600) == ""
  office.card.phones[3].is_lifted = true
  expect office.run(3000) == "3 flashed at 20"
  expect office.driver.is_off_hook(3)
  office.card.phones[3].is_lifted = false
  expect office.run(3000) == "3 hung_up at 1100"
  expect not office.driver.is_off_hook(3)
}

test "a surge neither lengthens a break nor shortens it" {
  var office = Office.new()
  office.card.phones[3].is_lifted = true
  expect office.run(100) == "3 lifted at 20"
  office.card.phones[3].is_lifted = false
  expect office.run(600) == ""
  office.card.phones[3].is_shorted = true
  expect office.run(49) == ""
  office.card.phones[3].is_shorted = false
  expect office.run(3000) == "3 hung_up at 500"
}

test "no event is dropped when every line has one on the same tick" {
  var office = Office.new()
  for edit phone in office.card.phones { phone.is_lifted = true }
  expect office.run(100) == List.filled_by(32, line => "{line} lifted at 20").join(", ")
}
