import ./office { Office }

test "a short is reported once, loses its power, and is tried again until it's repaired" {
  var office = Office.new()
  office.card.phones[9].is_shorted = true
  expect office.run(50) == "9 shorted at 50"
  expect office.card.powered == ~(u32(1) << 9) and office.driver.is_shorted(9)

  // Each try takes 5,000 ticks without power and 50 with it.
  expect office.run(3 * 5050) == ""
  office.card.phones[9].is_shorted = false
  expect office.run(6000) == "9 repaired at 5020"
  expect office.card.powered == 0xffff_ffff and not office.driver.is_shorted(9)
}

test "a brief surge is neither a short nor a lift" {
  var office = Office.new()
  for _ in 0..3 {
    office.card.phones[0].is_shorted = true
    expect office.run(49) == ""
    office.card.phones[0].is_shorted = false
    expect office.run(20) == ""
  }
}

test "a short that flickers is still found" {
  var office = Office.new()
  for _ in 0..4 {
    office.card.phones[0].is_shorted = true
    expect office.run(10) == ""
    office.card.phones[0].is_shorted = false
    expect office.run(19) == ""
  }

  office.card.phones[0].is_shorted = true
  expect office.run(10) == "0 shorted at 10"
}

test "cutting a lifted phone's power isn't a hang-up or a flash" {
  var office = Office.new()
  office.card.phones[31].is_lifted = true
  expect office.run(100) == "31 lifted at 20"
  office.card.phones[31].is_lifted = false
  expect office.run(400) == ""
  office.card.phones[31].is_shorted = true
  expect office.run(50) == "31 shorted at 50"
  expect not office.driver.is_off_hook(31)
  office.card.phones[31].is_shorted = false
  office.card.phones[31].is_lifted = true
  expect office.run(6000) == "31 repaired at 5020, 31 lifted at 5040"
}
