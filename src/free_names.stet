// Finds a name to move a program to, so that it replaces no other.
import io { Folder }
import ./names

// Returns `wanted`, or else the first numbered form of it that's free. Reasons alone don't take a
// name, so a rejection that was cut short gets the same one again, and replaces those that it left.
pub fn find(top: Folder, wanted: Str) -> Text {
  var number = 1
  while is_taken(top, names.numbered(wanted, number)) { number += 1 }
  names.numbered(wanted, number)
}

// A crowning file that someone left in the rejected folder would seem to approve a newcomer.
fn is_taken(top: Folder, name: Str) -> Bool {
  top.exists(names.crowning_file(name)) or top.exists(name)
}
