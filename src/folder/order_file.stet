// The file that holds the operator's latest order.
import cores
import io
import /src/orders { Choice, Order }
import ./home { Home }
import ./layout { Item }
import ./refusal { Refusal }
import ./sighting { Sighting, inspect }

// Replaces the order, even if that's damaged, and returns the broadcast as it was just before.
pub fn give(folder: Path, choice: Choice) -> Sighting {
  // A refusal leaves the order as it was, and there's no other change.
  claim before io.update(_, _, _, _) { last inspect returned found and not found.has_ended }
  claim never uses files except [files.read, io.update]

  seen = inspect(folder)
  if seen.has_ended { fail Refusal.ended }

  io.update(Item.order.path_in(folder), saved => {
    previous = Order.decode(saved else []) else Order {}
    previous.replaced_by(choice, Clock.now()).encode()
  })

  seen
}

// For a command, which needn't hold the folder open.
pub fn read(folder: Path) -> Order { standing(layout.read_if_there(Item.order.path_in(folder))) }

// For a worker, whose path may have come to lead to another folder.
pub fn reread(home: Home) -> Order { standing(home.read_if_there(:order)) }

// For a task that runs beside the broadcast, which a disk that blocks mustn't hold up. Returns none
// if the order can't be read.
pub fn peek(home: Home) -> Order? {
  cores.without_blocking(() => reread(home)) catch _ { return none }
}

// With no file, the order is `auto`.
fn standing(saved: List<u8>?) -> Order {
  Order.decode(saved else return Order {}) else fail Refusal.damaged_order
}
