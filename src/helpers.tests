// What the tests share.
import ./facts { Fact }
import ./wording

// The page without its line breaks.
pub fn unwrapped(page: Str) -> Text { page.words().list().join(" ") }

pub fn listed(found: [Fact]) -> Text {
  found.map(fact => wording.describe(fact, among: found)).join("; ")
}

// Turns "your brother races" into "my brother races".
pub fn in_first_person(clause: Str) -> Text {
  " {clause}".replace(" you ", " I ").replace(" your ", " my ").trim()
}
