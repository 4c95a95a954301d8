// Where a boat is drawn. The rules move her once a minute, and this glides between those steps.
import math { pi, tau }
import ../rules/boat { Boat }
import ../rules/chart { Chart }
import ../vector { Vector }

// A boat that's at sea waits just off the chart.
const offstage = -60.0

pub data Pose { spot: Vector, heading: F64 }

// The pose that's a share of the way through the minute from `boat` to `next`.
pub fn Pose.new(boat: Boat, next: Boat, share: F64, chart: Chart, last_heading: F64) -> Pose {
  here = boat.position.vector()
  match boat.place {
    :at_sea(_) => Pose { spot: Vector(offstage, here.y), heading: last_heading }
    :moored(berth, _) => {
      along = chart.quay(berth).outward.angle() + pi / 2.0
      Pose {
        spot: here,
        heading: if (along - last_heading).cos() >= 0.0 { along } else { along + pi },
      }
    }
    :open_water => Pose {
      spot: if next.place == :open_water {
        here.toward(next.position.vector(), share)
      } else {
        here
      },
      heading: heading_on_course(boat) else last_heading,
    }
  }
}

fn heading_on_course(boat: Boat) -> F64? {
  orders = try boat.orders
  ahead = orders.course.points[min(orders.progress + 2, orders.course.minutes())]
  if ahead == boat.position { none } else { (ahead.vector() - boat.position.vector()).angle() }
}

pub fn Pose.is_offstage(self) -> Bool { @spot.x < offstage + 10.0 }

pub fn Pose.glide(edit self, target: Pose, seconds: F64) {
  // She comes home bow first, from due west of her anchorage.
  if @is_offstage() {
    self = Pose { spot: Vector(@spot.x, target.spot.y), heading: 0.0 }
  } else {
    turn = (target.heading - @heading + pi).floor_mod(tau) - pi
    @heading += turn * (1.0 - (-8.0 * seconds).exp())
  }

  @spot = @spot.toward(target.spot, 1.0 - (-7.0 * seconds).exp())
}

test "a boat turns the short way round" {
  var pose = Pose { spot: Vector(300.0, 300.0), heading: 3.0 }
  pose.glide(Pose { spot: Vector(310.0, 300.0), heading: -3.0 }, 10.0)
  expect pose.heading.is_near(tau - 3.0, 0.001) and pose.spot.x.is_near(310.0, 0.001)
}
