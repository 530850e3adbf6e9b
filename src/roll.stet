// Who belongs to the assembly, and which of them are in the room.
import unicode

// A name as it is compared. Case and spacing don't matter, but accents do.
pub data NameKey { folded: Text }

pub fn NameKey.new(name: Str) -> NameKey {
  NameKey { folded: unicode.name_key(unicode.words(name).join(" ")) }
}

// Why an arrival or a departure didn't change who is present.
pub type Slip = not_on_roll | already_present | not_present

// Guests may come and go, but have no vote, so they are never counted.
pub type Roll {
  pub readonly members: Set<NameKey> = Set(),
  pub readonly guests: Set<NameKey> = Set(),
  pub readonly present: Set<NameKey> = Set(),

  // An unknown name has left this meeting. It may have been a member's, who still counts.
  pub readonly is_uncertain: Bool = false,
}
  claim every name in @present { @members.has(name) }

pub fn Roll.new() -> Roll { Roll {} }

pub fn Roll.lists(self, name: NameKey) -> Bool { @members.has(name) or @guests.has(name) }

pub fn Roll.add_member(edit self, name: NameKey) { _ = @members.add(name) }

pub fn Roll.add_guest(edit self, name: NameKey) { _ = @guests.add(name) }

pub fn Roll.empty_the_room(edit self) {
  claim @present.size == 0

  @present = Set()
  @is_uncertain = false
}

pub fn Roll.arrive(edit self, name: NameKey) -> Slip? {
  claim every other: NameKey {
    @present.has(other) == ((old @present).has(other) or (other == name and @members.has(name)))
  }

  if not @members.has(name) { return @slip_of_outsider(name) }
  if @present.add(name) { none } else { :already_present }
}

pub fn Roll.leave(edit self, name: NameKey) -> Slip? {
  claim every other: NameKey {
    @present.has(other) == ((old @present).has(other) and other != name)
  }

  if not @lists(name) { @is_uncertain = true }
  if not @members.has(name) { return @slip_of_outsider(name) }
  if @present.swap_remove(name) { none } else { :not_present }
}

fn Roll.slip_of_outsider(self, name: NameKey) -> Slip? {
  if @guests.has(name) { none } else { :not_on_roll }
}
