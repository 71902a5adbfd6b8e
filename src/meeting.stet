// The saved state of the meeting. Its tables are private, so other modules get an item's words only
// from a method that asks who they're for.
import server/saved_state
import server/store
import ./item { Access, Item, ItemId }
import ./people { Person }
import ./refusal { Refusal }
import ./words { Words }

const page_size = 50

pub type Meeting { items: store.Table<ItemId, Item> = store.Table() }

pub Meeting is store.Tables

pub const database = saved_state.Database<Meeting>.new()

pub Meeting is saved_state.Stored {
  fn rules(_before: Meeting, _after: Meeting, edit _tx: saved_state.Tx) {}
}

// ## Changes

pub type Command = add_item(Access, title: Words)

// Returns the item's number if the command added one. If it fails, discard the Meeting.
pub fn Meeting.run(edit self, person: Person, command: Command) -> ItemId? {
  match command {
    :add_item(access, title) => @add_item(person, access, title)
  }
}

fn Meeting.add_item(edit self, person: Person, access: Access, title: Words) -> ItemId {
  if person.role is not :clerk { fail Refusal.not_clerk }
  id = ItemId(@items.size() + 1)
  @items.insert(id, Item(title, access))
  id
}

// ## What a person may see

// An item as the agenda shows it. There's no title for a person who is excluded from the item.
pub data Listing { id: ItemId, access: Access, title: Words? }

pub fn Meeting.agenda(self, person: Person, after: ItemId) -> List<Listing> {
  @items.all().after(after).limit(page_size).to_list().map(((id, item)) => Listing {
    id,
    access: item.access,
    title: if item.admits(person) { item.title } else { none },
  })
}
