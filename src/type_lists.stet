// The lists of record types that --skip takes.
import ./record_types { RecordType }

// An item that names no type. It may be empty.
pub data BadItem { text: Text }

// What each item names, or none for a bad one.
spec fn items_of(list: Text) -> [RecordType?] {
  list.bytes.parts(',').map(item => record_types.type_of(item))
}

// Returns the types that any of the lists has.
pub fn parse(lists: [Text]) -> Set<RecordType> {
  claim fails == lists.any(list => items_of(list).has(none))
  claim if succeeds {
    every wanted: RecordType {
      result.has(wanted) == lists.any(list => items_of(list).has(wanted))
    }
  }

  var types = Set<RecordType>()
  for list in lists { types.extend(parse_list(list)) }

  types
}

fn parse_list(list: Text) -> List<RecordType> {
  claim fails == items_of(list).has(none)
  claim if succeeds {
    every wanted: RecordType { result.has(wanted) == items_of(list).has(wanted) }
  }

  list.split(',').map(item => find_item(item) else fail BadItem { text: item })
}

fn find_item(item: [u8]) -> RecordType? {
  claim result == record_types.type_of(item)

  record_types.find(item) else record_types.find_signer_name(item)
}
