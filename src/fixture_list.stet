// Who meets whom on each evening, and in what order.
import ./league_rules as rules
import ./register { Class, Pupil }
import ./village { Pair }

pub fn for_class(class: Class) -> List<Pair<Pupil>> {
  claim result.size == class.size * (class.size - 1)
  claim rules.lists_all_before(class, result, class.size, 0)

  var fixtures = List<Pair<Pupil>>()
  for row, gate in class {
    invariant rules.lists_all_before(class, fixtures, row, 0)

    for column, shed in class {
      invariant fixtures.size == row * (class.size - 1) + column - if row < column { 1 } else { 0 }
      invariant rules.lists_all_before(class, fixtures, row, column)

      if row != column { fixtures.push(Pair { gate, shed }) }
    }
  }

  fixtures
}
