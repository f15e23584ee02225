// What the shop asks of one run. Each flag is named after its option, and none is remembered.
import ./choices { Choice }

pub data RunOptions {
  rebuild: Bool,
  accept_removals: Bool,
  accept_older_snapshot: Bool,
  // It's none if the run gives no choice, and so keeps the last edition's.
  choice: Choice?,
}
