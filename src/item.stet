// One item of the agenda, and who may hear it.
import server/store
import ./people { Person }
import ./words { Words }

pub type ItemId = distinct Int  // Items are numbered from 1.
pub type Access = public | private

pub type Item { pub readonly title: Words, pub readonly access: Access }

pub Item is store.Row

pub fn Item.new(title: Words, access: Access) -> Item { Item { title, access } }

pub fn Item.admits(self, person: Person) -> Bool {
  claim result == not (@access is :private and person.role is :public)

  match person.role {
    :public => @access is :public
    :member | :clerk => true
  }
}
