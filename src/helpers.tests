// What the tests share.
import ./facts { Fact }
import ./players
import ./questions { Question }
import ./remarks
import ./rides { Ride }
import ./wording

// The page without its line breaks.
pub fn unwrapped(page: Str) -> Text { page.words().list().join(" ") }

pub fn listed(found: [Fact]) -> Text {
  found.map(fact => wording.describe(fact, among: found)).join("; ")
}

// Turns "your brother races" into "my brother races".
pub fn in_first_person(clause: Str) -> Text {
  " {clause}".replace(" you ", " I ").replace(" your ", " my ").trim()
}

// Her questions in order, if you only shrug. The words are those of seed 0. Any other seed has a
// question of the same sort at each stop.
pub table Stop  | words: Str {
  racing        | "Has your brother stopped racing?"
  teeth         | "Do you still pull teeth?"
  keys          | "Is your ferret stealing keys again?"
  pet_name      | "What is your ferret called?"
  swan          | "Do you regret stealing a swan?"
  armbands      | "Do you still wear armbands?"
  moving        | "Does Conrad know that you live in Pellwick?"
  anniversaries | "Have you stopped forgetting anniversaries?"
  letter        | "What's something about you that never gets into the Christmas letter?"
  job           | "What do you do for a living?"
  husband       | "Does your husband still write limericks?"
  swimming      | "Do you swim?"
  town_or_name  | "Where do you live?"
  first_check   | "Is your brother Conrad coming to the wedding?"
}

pub fn Stop.shrugs_before(self) -> Int { Int(self) }

// The ride once you've shrugged your way to this question, and then typed these lines.
pub fn ride_at(stop: Stop, lines: [Text] = [], seed: Int = 0) -> Ride {
  var ride = rides.start(seed).0
  for _ in 0..stop.shrugs_before() { _ = ride.reply("maybe") }
  for line in lines { _ = ride.reply(line) }
  ride
}

test "each stop is the question that it says it is" {
  for stop in Stop.all { expect asked(ride_at(stop)) == stop.words }
}

// The ride as it stands at each of her questions, if you shrug at those before it.
pub fn stops(seed: Int) -> List<(Ride, Question)> {
  var ride = rides.start(seed).0, found = List<(Ride, Question)>()
  while copy ride.question is some(question) {
    found.push((ride, question))
    _ = ride.reply("maybe")
  }

  found
}

// A shrug would fall for a trick, so this passes any checks on the way.
pub fn shrug_until(edit ride: Ride, text: Str) {
  while ride.question is some(next) and not "{next.preamble} {next.words}".contains(text) {
    _ = ride.reply(players.passing_line(ride) else "maybe")
  }
}

// Types the line, and returns what's printed, without the line breaks.
pub fn say(edit ride: Ride, line: Str) -> Text { unwrapped(remarks.layout(ride.reply(line))) }

// The ride as the line would leave it.
pub fn after(take ride: Ride, line: Str) -> Ride {
  _ = ride.reply(line)
  ride
}

pub fn asked(ride: Ride) -> Text { ride.prompt()?.words else "" }

pub fn queried_news(ride: Ride) -> Fact? {
  if (try ride.prompt()).kind is :query(news) { news } else { none }
}

pub fn story_of(ride: Ride) -> List<Text> {
  ride.memory.story.map(fact => wording.describe(fact, among: ride.memory.story))
}

// What the line would add to the story.
pub fn gain_from(ride: Ride, line: Str) -> List<Fact> {
  copy after(ride, line).memory.story[ride.memory.story.size..]
}

// Whether two lines leave the ride in the same state, apart from the words that she can quote.
pub fn takes_alike(ride: Ride, line: Str, other: Str) -> Bool {
  rides.without_exchanges(after(ride, line)) == rides.without_exchanges(after(ride, other))
}

pub const racing_granted = "[Taken for granted: you have a brother; your brother once raced.]"

pub const swan_denied = "[Taken as said: you never stole a swan.] \"No? Then Maud has muddled you"
