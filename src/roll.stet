// Who belongs to the assembly, and which of them are in the room.
import ./name_key { NameKey }

// Why a name in a mark changed nothing.
pub type Slip =
  | not_on_roll
  | no_longer_member
  | already_present
  | not_present
  | already_member
  | not_member

// A member's name as it was spelled when they last joined, and how many joinings came before that.
pub data Member { name: Text, turn: Int }

// Guests may come and go, but have no vote, so they are never counted.
pub type Roll {
  pub readonly members: Map<NameKey, Member> = Map(),
  pub readonly guests: Set<NameKey> = Set(),
  pub readonly former_members: Set<NameKey> = Set(),
  pub readonly present: Set<NameKey> = Set(),
  pub readonly guests_in_room: Set<NameKey> = Set(),  // who count at once, if they are admitted
  joinings: Int = 0,

  // An unknown name has left this meeting. It may have been a member's, who still counts.
  pub readonly is_uncertain: Bool = false,
}
  claim every name in @present { @members.has(name) }
  claim every name in @guests_in_room { @guests.has(name) }

  // Nobody is on two of the lists.
  claim every name in @guests { not @members.has(name) and not @former_members.has(name) }
  claim every name in @former_members { not @members.has(name) }

pub fn Roll.new() -> Roll { Roll {} }

pub fn Roll.lists(self, name: NameKey) -> Bool {
  @members.has(name) or @guests.has(name) or @former_members.has(name)
}

pub fn Roll.has_member_besides(self, names: [Text]) -> Bool {
  claim result == any person, _ in @members {
    every name in names { NameKey(name) != person }
  }

  named = Set.of(names.map(name => NameKey(name)))
  @members.any((person, _) => not named.has(person))
}

pub fn Roll.names_in_order(self) -> List<Text> {
  @members.values().sorted_by(member => member.turn).map(member => member.name)
}

pub fn Roll.admit(edit self, name: Str) -> Slip? {
  person = NameKey(name)
  if @members.has(person) { return :already_member }
  @members[person] = Member { name, turn: @joinings }
  @joinings += 1
  @former_members.swap_remove(person)
  @guests.swap_remove(person)
  if @guests_in_room.swap_remove(person) { @present.add(person) }
  none
}

pub fn Roll.remove(edit self, name: NameKey) -> Slip? {
  if @members.swap_remove(name) is none { return :not_member }
  @present.swap_remove(name)
  @former_members.add(name)
  none
}

pub fn Roll.add_guest(edit self, name: NameKey) {
  require not @lists(name)

  _ = @guests.add(name)
}

pub fn Roll.empty_the_room(edit self) {
  claim @present.size == 0

  @present = Set()
  @guests_in_room = Set()
  @is_uncertain = false
}

pub fn Roll.arrive(edit self, name: NameKey) -> Slip? {
  claim every other: NameKey {
    @present.has(other) == ((old @present).has(other) or (other == name and @members.has(name)))
  }

  if @members.has(name) {
    return if @present.add(name) { none } else { :already_present }
  }

  if @former_members.has(name) { return :no_longer_member }
  if not @guests.has(name) { return :not_on_roll }
  @guests_in_room.add(name)
  none
}

pub fn Roll.leave(edit self, name: NameKey) -> Slip? {
  claim every other: NameKey {
    @present.has(other) == ((old @present).has(other) and other != name)
  }

  if @members.has(name) {
    return if @present.swap_remove(name) { none } else { :not_present }
  }

  @guests_in_room.swap_remove(name)
  if @lists(name) { return none }
  @is_uncertain = true
  :not_on_roll
}
