// The body of a recording, in format 1. Users keep these bytes, so a change needs a new format.
//
//     versions  a list of: number, size, pins
//     entries   a list of: position, since, until, value
//     pops      a number
//     sets      a list of: position, value
//     pushes    a list of: value
//
// A number is in LEB128, and a list is its length and then its items. Each value is written by
// itself, in Stet's binary format, so it has just the limits and the upgrades of its own type.
import bytes { Anywhere, Bytes }
import leb128
import ./recording { Draft, Recording, SavedEntry, SavedVersion, Write }

pub fn encode<T: Owned + Bytes<Anywhere>>(saved: Recording<T>) -> List<u8> fails TooDeep {
  var out = List<u8>()
  put_numbers(edit out, [saved.versions.size])
  for version in saved.versions {
    put_numbers(edit out, [version.number, version.size, version.pins])
  }

  put_numbers(edit out, [saved.entries.size])
  for entry in saved.entries {
    put_numbers(edit out, [entry.position, entry.since, entry.until])
    bytes.encode_deep_to(entry.value, edit out)
  }

  put_numbers(edit out, [saved.draft.pops, saved.draft.sets.size])
  for write in saved.draft.sets {
    put_numbers(edit out, [write.position])
    bytes.encode_deep_to(write.value, edit out)
  }

  put_numbers(edit out, [saved.draft.pushes.size])
  for value in saved.draft.pushes { bytes.encode_deep_to(value, edit out) }
  out
}

type Number = Int where it >= 0

fn put_numbers(edit out: List<u8>, numbers: [Number]) {
  for number in numbers { leb128.put(edit out, u64(number)) }
}

// Returns none unless the whole body is well formed. It may still describe an impossible array.
pub fn decode<T: Owned + Bytes<Anywhere>>(body: [u8]) -> Recording<T>? {
  var input = Reader { body }
  versions = try input.list((edit item) => item.version())
  entries = try input.list((edit item) => item.entry<T>())
  pops = try input.size()
  sets = try input.list((edit item) => item.write<T>())
  pushes = try input.list((edit item) => item.value<T>())
  if input.at != body.size { return none }
  Recording { versions, entries, draft: Draft { pops, sets, pushes } }
}

type Reader { body: [u8], at: Int = 0 }

// No room is reserved, and each item takes a byte or more, so a false length costs nothing.
fn Reader.list<Item: Owned>(edit self, read_item: fn(edit Reader) -> Item?) -> List<Item>? {
  var items = List<Item>()
  for _ in 0..try @size() { items.push(try read_item(edit self)) }
  items
}

fn Reader.version(edit self) -> SavedVersion? {
  SavedVersion { number: try @number(), size: try @size(), pins: try @number() }
}

fn Reader.entry<T: Owned + Bytes<Anywhere>>(edit self) -> SavedEntry<T>? {
  SavedEntry {
    position: try @size(),
    since: try @number(),
    until: try @number(),
    value: try @value<T>(),
  }
}

fn Reader.write<T: Owned + Bytes<Anywhere>>(edit self) -> Write<T>? {
  Write { position: try @size(), value: try @value<T>() }
}

fn Reader.value<T: Owned + Bytes<Anywhere>>(edit self) -> T? {
  bytes.try_decode_at<T>(@body, edit @at)
}

fn Reader.number(edit self) -> Number? { Number.of(try leb128.read(@body, edit @at)) }

fn Reader.size(edit self) -> Size? { Size.of(try @number()) }
