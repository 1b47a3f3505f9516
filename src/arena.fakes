// Ages an arena, as if blocks had come and gone until `stamp` was the next one.
pub fn skip_to_stamp(edit arena: Arena, stamp: Stamp) {
  require stamp >= arena.next_stamp

  arena.next_stamp = stamp
}
