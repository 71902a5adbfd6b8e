// The terms in which claims speak of a command.
part of meeting

// README.md's table of who may give which command. The debate itself decides who has the floor.
spec fn Meeting.may_give(self, person: Person, command: Command) -> Bool {
  is_chair = person.role is :member and @chair == person.name
  match command {
    :appoint_chair(_) | :set_rules(_) | :add_item(_, _) | :abandon_item => person.role is :clerk
    :make_private(_) => person.role is :clerk or is_chair
    :open_item(_) | :close_item | :act(:call_next | :stop_speaker | :decide(_)) => is_chair
    :act(:divide | :count(_)) => is_chair
    :declare_interest(_) | :act(_) => person.role is :member
  }
}

// The item that the command is about.
spec fn Meeting.subject(self, command: Command) -> ItemId? {
  match command {
    :appoint_chair(_) | :set_rules(_) | :add_item(_, _) => none
    :open_item(id) | :make_private(id) | :declare_interest(id) => id
    :close_item | :abandon_item | :act(_) => @open_item
  }
}

// What everyone is told when the command is carried out.
spec fn Meeting.notice_of(self, command: Command) -> Notice? {
  match command {
    :appoint_chair(name) => :chair(name)
    :set_rules(rules) => :rules(rules)
    :open_item(id) => :opened(id)
    :close_item | :abandon_item => :closed(try @open_item)
    :make_private(id) if @items.row(id)?.access == :public => :private(id)
    :make_private(_) | :add_item(_, _) | :declare_interest(_) | :act(_) => none
  }
}
