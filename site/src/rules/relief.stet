// The relief harbormaster, whose score on the same chart is the one to beat. He takes the pilot's
// courses and waits for water, but he never cuts a corner or thinks about who he's trapping.
import ./boat { Boat }
import ./chart { Berth, Goal }
import ./forecast
import ./harbor { Harbor }
import ./pilot
import ./waits

// He looks out of the window this often.
const minutes_between_rounds = 20

pub fn stand_watch(take harbor: Harbor) -> Harbor {
  while not harbor.is_over() {
    if harbor.minute % minutes_between_rounds == 0 {
      for id in 0..harbor.boats.size {
        if harbor.boats[id].needs_orders() { give_orders(edit harbor, id) }
      }
    }

    harbor.tick()
  }

  harbor
}

fn give_orders(edit harbor: Harbor, id: Int) {
  goal = next_goal(harbor, harbor.boats[id])
  if not pilot.take_to(edit harbor, id, goal) { return }
  if forecast.strandings(forecast.track(harbor, id)).is_empty() { return }
  if waits.first_clear_start(harbor, id) is some(start) { harbor.set_start(id, :from(start)) }
}

fn next_goal(harbor: Harbor, boat: Boat) -> Goal {
  if boat.hold.aboard == 0 {
    return if boat.fuel == 0 { :berth(:jetty) } else { :sea }
  }

  :berth(if crowd_at(harbor, :market) < crowd_at(harbor, :pier) { :market } else { :pier })
}

fn crowd_at(harbor: Harbor, berth: Berth) -> Int {
  harbor.boats.count(boat => {
    boat.orders?.goal == some(:berth(berth)) or (boat.place is :moored(hers, _) and hers == berth)
  })
}
