import ../rules/flight { Aim }
import ../rules/journey { Journey }
import ../rules/levels { Level }
import ../rules/meadow { Meadow }

test "two leaps that differ only where he can't see them look the same" {
  sight = each(Level.evening, Level.night).sight
  aim = Aim { heading: 45, push: 100 }
  open = Forecast(Journey(Meadow([], [], [], 2000)), aim)
  blocked = Forecast(Journey(Meadow([(500, 400, 6, 0)], [], [], 2000)), aim)
  expect open.course.landing is :ground(_) and blocked.course.landing is :stem(_)

  (far, near) = (Glimpse(open, sight), Glimpse(blocked, sight))
  expect far.outcome is none and near.outcome is none
  expect far.dots.size == near.dots.size and far.dots.size == if sight > 0.3 { 12 } else { 7 }
  for index, dot in far.dots { expect dot.at.distance_to(near.dots[index].at) < 0.001 }
}
