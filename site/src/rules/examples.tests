// Classes for the rules' tests.
import ./calendar { Season }
import ./classes { Class }
import ./habits
import ./plays { Play }

pub const record = habits.invent_record()

pub fn on_record(id: Str) -> Class {
  record.first_where(class => class.id() == id) else panic("there's such a class")
}

pub fn class_of(started: u16, children: u8, visits: [(Play, Season)]) -> Class {
  var class = Class(:lesni, 'A', started, children)
  for (play, season) in visits { expect class.add_unbooked_visit(play, season) }

  class
}

// These are few enough to count by hand. No two sets of them have the same number of children, so a
// total shows exactly which classes went into it. In 2025, Otesánek (grades 3 to 5) and the Golem
// (4 to 8) both suit grades 4 and 5.
pub fn six_classes() -> List<Class> {
  [
    class_of(2024, 1, []),                                    // Grade 2
    class_of(2023, 2, []),                                    // Grade 3
    class_of(2022, 4, []),                                    // Grade 4
    class_of(2021, 8, [(:otesanek, 2023)]),                   // Grade 5
    class_of(2021, 16, [(:otesanek, 2025), (:golem, 2025)]),  // Grade 5
    class_of(2020, 32, [(:golem, 2024)]),                     // Grade 6
  ]
}
