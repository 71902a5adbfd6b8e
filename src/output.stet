// Writes what the server sends. Each function returns whole lines.
import ./item { ItemId }
import ./meeting { Listing }
import ./people { Person }
import ./refusal { Refusal }

pub fn welcome(person: Person) -> Text { "OK {person.name} {person.role.name}\n" }

pub fn refused(reason: Refusal) -> Text { "ERR {reason.name}\n" }

pub fn done(new_item: ItemId?) -> Text {
  if new_item is some(id) { "OK {id}\n" } else { "OK\n" }
}

pub fn agenda(listings: [Listing]) -> Text { counted(listings.map(it => listing_text(it))) }

// A reply of several lines begins by saying how many follow.
fn counted(lines: [Text]) -> Text {
  var reply: Text = "OK {lines.size}\n"
  for line in lines { reply.add("{line}\n") }

  reply
}

fn listing_text(listing: Listing) -> Text {
  heading = "ITEM {listing.id} {listing.access.name}"
  if listing.title is some(title) { "{heading} {title}" } else { heading }
}
