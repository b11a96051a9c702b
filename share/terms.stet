// What the server and the page both know about a well and its owner.

pub table Depth | label: Str {
  shallow       | "Shallow"
  deep          | "Deep"
}

pub table Depth.other(self) -> Depth {
  :shallow => :deep
  :deep    => :shallow
}

const deepest_shallow = 40

pub fn depth_boundary() -> Text {
  "Shallow is up to {deepest_shallow} m, and deep is {deepest_shallow + 1} m or more."
}

pub fn Depth.allows(self, meters: Int) -> Bool { (self is :shallow) == (meters <= deepest_shallow) }

// An owner's answer. They're undecided until they give one.
pub type Consent = undecided | agreed | refused | withdrawn

// Where an owner stands, as the screens show it. The first three have all agreed.
pub table Standing | label: Str {
  waiting          | "Waiting"
  ready            | "Ready to pair"
  paired           | "Paired"
  undecided        | "Undecided"
  not_visited      | "Not visited"
  refused          | "Refused"
  withdrawn        | "Withdrawn"
}

// How a visit ended.
pub table Outcome | label: Str {
  agreed          | "Agreed"
  thinking        | "Thinking it over"
  not_home        | "Nobody home"
  refused         | "Refused"
  withdrew        | "Withdrew"
}

// Gives none for an outcome that makes no sense after that answer. A second no leaves the first.
pub table Consent.after(self, outcome: Outcome) -> Consent? {
  :agreed    | :withdrew => :withdrawn
  :agreed    | _         => none
  _          | :agreed   => :agreed
  _          | :thinking => :undecided
  :undecided | :not_home => :undecided
  :withdrawn | :refused  => :withdrawn
  _          | :refused  => :refused
  _          | _         => none
}

// A visit only leaves an owner counted as willing if they said yes at it.
claim every consent: Consent {
  every outcome: Outcome {
    if consent.after(outcome) == :agreed { outcome is :agreed }
  }
}

claim Consent.agreed.after(:withdrew) == :withdrawn

// How many lines of an owner's history are shown at first, and added each time that more are
// wanted.
pub const history_lines = 100

pub const locked_identity =
  "This owner has agreed, so only the study lead can change their name or address."

pub const locked_position =
  "This owner has agreed, so only the study lead can change or clear their position."

// A form shows the message that follows each `where`.
pub type OwnerName = Text
  where not it.is_blank() and it.char_count() <= 80, "Enter a name of up to 80 characters."

pub type Address = Text
  where not it.is_blank() and it.char_count() <= 200, "Enter an address of up to 200 characters."

pub type Phone = Text
  where it.size <= 24 and it.bytes.all(c => c is '0'..='9' | '+' | '-' | ' ' | '(' | ')'),
    "Enter one phone number, such as 0812-3456-7890."

pub type Note = Text where it.char_count() <= 1_000, "Keep this to 1,000 characters."
pub type Meters = Int where 1 <= it <= 999, "Enter whole meters, from 1 to 999."
