// Counts classes, and their children.
import ./classes { Class }

pub data Count { classes: Int = 0, children: Int = 0 }

pub fn Count.add(edit self, class: Class) {
  @classes += 1
  @children += class.children
}

pub spec fn is_count_of(count: Count, classes: [Class], is_counted: fn(Class) -> Bool) -> Bool {
  count.classes == classes.count(is_counted)
    and count.children == classes.sum(c => if is_counted(c) { Int(c.children) } else { 0 })
}

pub fn count_where(classes: [Class], is_counted: fn(Class) -> Bool) -> Count {
  claim is_count_of(result, classes, is_counted)

  var count = Count {}
  for class in classes {
    if is_counted(class) { count.add(class) }
  }

  count
}

pub fn count_all(classes: [Class]) -> Count { count_where(classes, _ => true) }
