// How a collection is saved, and read back.

part of collection

// The mapping is saved once, and the sketches in rising order of id, so that the order in which
// they came leaves no trace.
pub data SavedCollection<T: Coordinate> { mapping: Mapping, sketches: List<SavedEntry<T>> }
pub data SavedEntry<T: Coordinate> { id: Int, unscaled: Packed<T> }

pub SavedCollection<T: Coordinate + Json> is Json
pub SavedCollection<T: Coordinate + Bytes<For>> is Bytes

pub Collection<T: Coordinate> is StandIn {
  fn stand_in(self) -> SavedCollection<T> {
    var sketches =
      List.filled_by(@count(), at => SavedEntry { id: @id_at(at), unscaled: @packed_at(at) })
    sketches.sort_by_int(entry => entry.id)
    SavedCollection { mapping: @made_by, sketches }
  }

  rejection = "must list each id once, with one number for each of its mapping's outputs"

  fn from_stand_in(take saved: SavedCollection<T>) -> Collection<T>? {
    var collection = Collection<T>(saved.mapping)
    for entry in take saved.sketches {
      if collection.position(entry.id) is not none
          or entry.unscaled.size() != saved.mapping.output_size {
        return none
      }

      collection.store(entry.id, entry.unscaled)
    }

    collection
  }
}
