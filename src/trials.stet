// A trial reading says what some words would state if they were the whole reply. It has a Listener
// of its own, which knows only her question, so it leaves no trace in the real reading.
import ./clauses { Listener }
import ./facts { Fact, Who }
import ./predicates { read_predicate }
import ./questions { Question }
import ./words { Word }

fn stated_by(question: Question, hear: fn(edit Listener)) -> List<Fact> {
  var listener = Listener(question, [])
  hear(edit listener)
  listener.speech().stated
}

// For words that start with their subject.
pub fn as_clause(clause: [Word], question: Question) -> List<Fact> {
  stated_by(question, (edit listener) => { _ = listener.hear_clause(clause, :stating) })
}

// For words that have no subject, as said of `who`.
pub fn as_predicate(who: Who, phrase: [Word], question: Question) -> List<Fact> {
  stated_by(question, (edit listener) => {
    _ = listener.hear_predicate(who, read_predicate(phrase), :stating)
  })
}

pub fn is_challenge(clause: [Word], question: Question) -> Bool {
  as_clause(clause, question).any(fact => question.is_challenged_by(fact))
}
