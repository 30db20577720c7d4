import ../helpers { street_with }

test "two streets of an older plan whose names differ only in their spaces can still be edited" {
  twin = Street { ..street_with([]), id: 99, name: "Test  Street" }
  var register = Register.holding([street_with([]), twin], 1, 101) else panic("they're sound")
  _ = register.save_street(Street { ..twin, rate: 5 })
  expect register.streets.map(it => it.rate) == [1000, 5]
  expect register.save_street(Street { ..twin, name: "Test Street" }) fails :name_taken
}
