// What she has in her head, and how she takes a reply. The real life isn't here, so nothing that
// she doesn't know can sway her.
import ./facts { Fact, conflicts }

// What a reply commits you to.
pub data Speech {
  assumed: List<Fact> = [],  // what it takes for granted
  stated: List<Fact> = [],   // what it says outright
}

pub fn Speech.facts(self) -> List<Fact> { @assumed + @stated }

pub spec fn Speech.says(self, fact: Fact) -> Bool { @assumed.has(fact) or @stated.has(fact) }

// What a reply conflicts with.
pub type Ground = knowledge | earlier_words | same_reply

pub data Objection { said: Fact, against: Fact, ground: Ground }

pub type Reaction = accepts | queries(Fact) | objects(Objection)

pub spec fn agree(some_facts: [Fact], others: [Fact]) -> Bool {
  every a in some_facts {
    every b in others { not conflicts(a, b) }
  }
}

pub type Memory {
  pub readonly known: List<Fact>,  // what she knew before you got in
  pub readonly story: List<Fact>,  // all that's been accepted since, in order
}
  claim agree(@story, @story), agree(@story, @known)

pub fn Memory.new(known: List<Fact>) -> Memory { Memory { known, story: [] } }

// Finds a fact of `said` that conflicts with one of `others`.
fn find_conflict(said: [Fact], others: [Fact], ground: Ground) -> Objection? {
  claim (result is none) == agree(said, others)
  claim if result is some(found) {
    said.has(found.said)
      and others.has(found.against)
      and conflicts(found.said, found.against)
      and found.ground == ground
  }

  // Most facts can conflict only with a denial, which spares a long story most of the search.
  denials = others.filter(other => not other.holds)
  for fact in said {
    rivals = if fact.holds and not facts.is_attribute(fact.verb) { denials[..] } else { others }
    if rivals.first_where(other => conflicts(fact, other)) is some(against) {
      return Objection { said: fact, against, ground }
    }
  }

  none
}

pub spec fn Memory.allows(self, said: [Fact]) -> Bool {
  agree(said, @known) and agree(said, @story) and agree(said, said)
}

// Whether what she objects to was really said, and really conflicts with what she says it does.
pub spec fn Memory.justifies(self, objection: Objection, said: [Fact]) -> Bool {
  is_grounded = match objection.ground {
    :knowledge => @known.has(objection.against)
    :earlier_words => @story.has(objection.against)
    :same_reply => said.has(objection.against)
  }

  is_grounded and said.has(objection.said) and conflicts(objection.said, objection.against)
}

pub fn Memory.objection_to(self, said: [Fact]) -> Objection? {
  claim (result is none) == @allows(said)
  claim if result is some(objection) { @justifies(objection, said) }

  find_conflict(said, @known, :knowledge)
    else find_conflict(said, @story, :earlier_words)
    else find_conflict(said, said, :same_reply)
}

pub fn Memory.believes(self, fact: Fact) -> Bool {
  @known.any(each => each.implies(fact)) or @story.any(each => each.implies(fact))
}

// Whether these facts settle that `fact` is so, since denying it would conflict with one of them.
pub spec fn settle(grounds: [Fact], fact: Fact) -> Bool {
  any ground in grounds { conflicts(ground, Fact { ..fact, holds: not fact.holds }) }
}

// Whether she has this from nowhere, not even from what the reply says outright.
pub spec fn Memory.is_news(self, fact: Fact, reply: Speech) -> Bool {
  not (settle(@known, fact) or settle(@story, fact) or settle(reply.stated, fact))
}

// Whether `ground` says that somebody exists, and the fact is about them or something of theirs.
spec fn needs(fact: Fact, ground: Fact) -> Bool {
  ground.verb == "have" and (ground.who + [ground.object]).is_prefix_of(fact.who)
}

// Whether a reply leaves this part of her question alone. The claims use this and the code uses
// `is_challenged`, so that each checks the other.
pub spec fn is_left_standing(part: Fact, assumptions: [Fact], said: [Fact]) -> Bool {
  agree(said, [part]) and every ground in assumptions {
    if needs(part, ground) { agree(said, [ground]) }
  }
}

// Whether a reply goes against this assumption of hers, or against the existence of its subject.
pub fn is_challenged(assumption: Fact, all_assumptions: [Fact], said: [Fact]) -> Bool {
  claim result == not is_left_standing(assumption, all_assumptions, said)

  said.any(fact => conflicts(fact, assumption)) or all_assumptions.any(ground => {
    assumption.rests_on(ground) and said.any(fact => conflicts(fact, ground))
  })
}

// Takes a reply to a question that has these assumptions. The reply is accepted whole or not at
// all, and whichever it is, the assumptions that it doesn't challenge are accepted.
pub fn Memory.hear(edit self, assumptions: [Fact], reply: Speech) -> Reaction {
  require @objection_to(assumptions) is none

  // She objects to every conflict, and to nothing else.
  claim (result is :objects(_)) == not (old self).allows(reply.facts())
  claim if result is :objects(found) { (old self).justifies(found, reply.facts()) }

  // She queries only what the reply took for granted, and only if it's news to her.
  claim if result is :queries(fact) { reply.assumed.has(fact) and not @believes(fact) }
  claim if result is :queries(fact) { @is_news(fact, reply) }

  // She never lets news pass, unless an unchallenged part of her own question settles it.
  claim every fact in reply.assumed {
    if (old self).is_news(fact, reply) and result is :accepts {
      any part in assumptions {
        is_left_standing(part, assumptions, reply.facts()) and settle([part], fact)
      }
    }
  }

  // Nothing is ever forgotten.
  claim @known == old @known and @story.starts_with(old @story)
  claim if result is :accepts {
    every fact in reply.facts() { @story.has(fact) }
  }

  // Challenging one part of her question still accepts the others.
  claim every part in assumptions {
    if is_left_standing(part, assumptions, reply.facts()) { @story.has(part) }
  }

  // Challenging someone's existence drops all that she assumed about them.
  claim every ground in assumptions {
    every part in assumptions {
      if needs(part, ground) and not agree(reply.facts(), [ground]) {
        @story.has(part) == (old @story).has(part)
          or (result is :accepts and reply.facts().has(part))
      }
    }
  }

  // Only a conflict is a challenge, and a direct one always is.
  claim if agree(reply.facts(), assumptions) {
    every each in assumptions { @story.has(each) }
  }

  claim every each in assumptions {
    if not agree(reply.facts(), [each]) { (old @story).has(each) or not @story.has(each) }
  }

  // You're never held to an assumption that you challenged, or to a reply that she didn't accept.
  claim every fact in @story {
    (old @story).has(fact)
      or (assumptions.has(fact) and is_left_standing(fact, assumptions, reply.facts()))
      or (result is :accepts and reply.facts().has(fact))
  }

  said = reply.facts()
  objection = @objection_to(said)
  @story.extend(assumptions.filter(each => not is_challenged(each, assumptions, said)))
  if objection is some(found) { return :objects(found) }

  news = reply.assumed.first_where(fact => {
    not @believes(fact) and not reply.stated.any(each => each.implies(fact))
  })

  if news is some(fact) { return :queries(fact) }

  @story.extend(said)
  :accepts
}
