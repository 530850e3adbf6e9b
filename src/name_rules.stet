// What a person's name may be, in the rules file and in a mark that changes the roll. These checks
// keep other text from being taken for a name. An arrival or a departure may have any name, since
// one that is unknown is flagged.
import ./labels { Labels, is_among }
import ./name_key { NameKey }
import ./place { Place }
import ./roll { Roll }

// A name in the rules file is one person, who isn't listed yet.
pub fn check_listed(name: Str, roll: Roll, place: Place) {
  check_has_no_colon(name, place)
  if name.is_empty() or name.has(',') {
    fail place.mistake("write one name on each line, with no comma in it")
  }

  if roll.lists(NameKey(name)) { fail place.mistake("{name} is listed twice") }
}

// These two check a name as its mark is read. `form` shows how that mark should be written.
pub fn check_admitted(name: Str, form: Str, place: Place) {
  check_has_no_by(name, form, place)
  check_has_no_colon(name, place)
}

pub fn check_removed(name: Str, form: Str, place: Place) { check_has_no_by(name, form, place) }

// This checks an admitted or removed name later, as its mark is followed and the labels so far are
// known. If "por M1" were taken for a name, the roll would change whatever became of M1.
pub fn check_hides_no_label(name: Str, roll: Roll, labels: Labels, place: Place) {
  claim fails
    == (not roll.lists(NameKey(name))
      and any label, _ in labels.positions { is_among(label.words(), NameKey(name).words()) })

  person = NameKey(name)
  if roll.lists(person) { return }
  if labels.find_in(person) is some(label) {
    fail place.mistake(
      "the name \"{name}\" has the label {label} in it. To name a motion, end with \", by {label}\""
    )
  }
}

// A colon shows that another line or mark has run into the name.
fn check_has_no_colon(name: Str, place: Place) {
  if name.has(':') { fail place.mistake("the name \"{name}\" has a colon in it") }
}

// If a misplaced "by M1" were taken for a name, the roll would change with no vote.
fn check_has_no_by(name: Str, form: Str, place: Place) {
  if NameKey(name).words().has("by") {
    fail place.mistake("expected {form}, but the name \"{name}\" has \"by\" in it")
  }
}
