import ./examples { class_of, six_classes }

test "four fifths of the children are enough, and one child fewer isn't" {
  tired = class_of(2023, 50, [(:golem, 2026)])
  expect verdict([tired, class_of(2024, 200, [])], Plan {}, :golem, 2027) == :ready
  expect verdict([tired, class_of(2024, 199, [])], Plan {}, :golem, 2027) == :resting(2031)
}

test "a play rests until the classes that saw it have outgrown it" {
  all = [class_of(2023, 20, [(:otesanek, 2025)]), class_of(2026, 20, [])]
  expect verdict(all, Plan {}, :otesanek, 2027) == :resting(2028)
  expect verdict(all, Plan {}, :otesanek, 2028) == :ready
}

test "a play with nobody of its age is never ready" {
  expect verdict([], Plan {}, :golem, 2027) == :resting(none)
}

test "a play that's on stage, or has never been, isn't resting" {
  var plan = Plan {}
  plan.set(:golem, 2027, true)
  expect verdict(six_classes(), plan, :golem, 2027) == :on_stage
  expect verdict(six_classes(), plan, :golem, 2025) == :on_stage
  expect verdict(six_classes(), plan, :robots, 2015) == :before_premiere
}

test "rivals are ranked by the classes that they share with the pool" {
  found = rivals(six_classes(), [:otesanek], 2025).map(rival => (rival.play, rival.shared_classes))
  expect found == [
    (:goldenhair, 3), (:devil, 3), (:sharpsight, 3), (:kasparek, 2), (:golem, 2),
    (:fireflies, 1), (:gingerbread, 1), (:goblin, 1),
  ]
}
