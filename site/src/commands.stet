// The keyboard's shortcuts.
import widgets/shortcuts { Command }
import ./game/clock
import ./game/orders

pub type Order = play | speed | scrape | rake | leaves | probe

pub const all: List<Command<Order>> = [
  Command { id: Order.probe, label: "Test with his beak", keys: "t" },
  Command { id: Order.scrape, label: "Scrape sand off", keys: "s" },
  Command { id: Order.rake, label: "Rake sand in", keys: "r" },
  Command { id: Order.leaves, label: "Add leaves", keys: "l" },
  Command { id: Order.play, label: "Play or pause", keys: "p" },
  Command { id: Order.speed, label: "Fast or slow", keys: "f" },
]

pub fn carry_out(order: Order) {
  match order {
    :play => clock.toggle()
    :speed => clock.toggle_speed()
    :scrape => orders.do_chore(:scrape)
    :rake => orders.do_chore(:rake)
    :leaves => orders.add_leaves()
    :probe => orders.test_with_beak()
  }
}
