const driver = Driver {
  name: "Ida",
  kind: :car,
  patience: 40,
  errand: "",
  thanks: "Ta",
  complaint: "Bah",
}

test "the stars fall as the wait grows, and thanks end when patience does" {
  guests =
    [19, 20, 39, 40, 60].map(seconds => Guest { driver, waited: seconds * second, way: :overtook })
  expect guests.map(guest => guest.stars()) == [5, 4, 3, 2, 1]
  expect guests[2].note() == "Ta" and guests[3].note() == "Bah"
}

test "a driver who never got past complains, however short the wait" {
  guest = Guest { driver, waited: 3 * second }
  expect guest.stars() == 2 and guest.note() == "Bah"
  expect guest.story() == "Still behind you at the top, after 3 s."
}

test "false waves and flying eggs count against you" {
  guest = Guest { driver, waited: 12 * second, false_waves: 2, pelted_from: :eggs, way: :let_by }
  expect guest.percent_fed_up() == 75
  expect guest.story() == "Let by at a turnout after 12 s. Got 2 false waves. Hit by an egg."
}

test "a straggler keeps their patience, and the false waves and the egg stay on the last pass" {
  guest = Guest { driver, waited: 12 * second, false_waves: 2, pelted_from: :eggs }
  var next_day = guest.as_straggler().as_guest()
  expect next_day.percent_fed_up() == 75
  expect next_day.story()
    == "Still behind you at the top, after 0 s. Followed you from the last pass."

  next_day.put_up_with(:pelting(:pans))
  expect next_day.percent_fed_up() == 95
  expect next_day.as_straggler().spent == 38 * second
}
