// Everything that a key can do.
import widgets/shortcuts { Command }
import ./helm
import ./rules/chart { Goal }
import ./watch

pub type Action =
  | toggle_pause
  | toggle_fast
  | next_call
  | next_boat
  | send(Goal)
  | toggle_then
  | drop_last_leg
  | wait_for_water
  | go_now
  | cancel_course
  | undo

pub const commands: List<Command<Action>> = [
  Command { id: :toggle_pause, label: "Play or pause", keys: "p" },
  Command { id: :toggle_fast, label: "Run fast, or slow down", keys: "f" },
  Command { id: :next_call, label: "Skip to the next call", keys: "n" },
  Command { id: :next_boat, label: "Choose the next boat", keys: "b" },
  Command { id: :send(:berth(:market)), label: "To Market Quay", keys: "m" },
  Command { id: :send(:berth(:pier)), label: "To Deep Pier", keys: "d" },
  Command { id: :send(:berth(:jetty)), label: "To the Fuel Jetty", keys: "j" },
  Command { id: :send(:sea), label: "To sea", keys: "s" },
  Command { id: :toggle_then, label: "Then: add to her plan", keys: "t" },
  Command { id: :drop_last_leg, label: "Drop her last leg", keys: "u" },
  Command { id: :wait_for_water, label: "Have her wait for water", keys: "w" },
  Command { id: :go_now, label: "Have her go at once", keys: "g" },
  Command { id: :cancel_course, label: "Cancel her course", keys: "c" },
  Command { id: :undo, label: "Undo her last order", keys: "z" },
]

pub fn run(chosen: Action) {
  match chosen {
    :toggle_pause => watch.set_speed(if watch.speed == :paused { :steady } else { :paused })
    :toggle_fast => watch.set_speed(if watch.speed == :fast { :steady } else { :fast })
    :next_call => watch.skip_to_next_call()
    :next_boat => helm.choose_next()
    :send(goal) => helm.send_with_pilot(goal)
    :toggle_then => helm.toggle_then()
    :drop_last_leg => helm.drop_last_leg()
    :wait_for_water => helm.wait_for_water()
    :go_now => helm.go_now()
    :cancel_course => helm.cancel_orders()
    :undo => helm.undo()
  }
}
