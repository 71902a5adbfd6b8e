// Finds the names that have to stay on the roll.
part of meeting

// Everyone who has declared an interest, in any item.
pub fn Meeting.interested_names(self) -> Set<Name> {
  claim every name: Name { result.has(name) == @has_interest_of(name) }

  var names = Set<Name>()
  for row in @items.all() {
    invariant every name: Name {
      names.has(name) == any id: ItemId {
        @items.row(id) is some(item) and item.interested.has(name) and not _rest.rows_left().has(id)
      }
    }

    names.extend(row.value().interested)
  }

  names
}
