// The lists of record types that --skip takes.
import ./record_types { RecordType }

// An item that names no type. It may be empty.
pub data BadItem { text: Text }

// Returns the types that any of the lists has.
pub fn parse(lists: [Text]) -> Set<RecordType> {
  var types = Set<RecordType>()
  for list in lists {
    for item in list.split(',') {
      types.add(record_types.find(item) else fail BadItem { text: item })
    }
  }

  types
}
