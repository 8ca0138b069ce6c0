import ./helpers { after, asked, ride_at, say, story_of }
import ./wording

const cast = Cast { beliefs: [], recent: [] }

fn facts_of(verb: Str, complement: Str) -> List<Fact> {
  meaning(cast, [], verb, words.split_words(complement))
}

fn said(verb: Str, complement: Str) -> Text {
  facts_of(verb, complement).map(fact => wording.describe(fact)).join("; ")
}

expect said("be", "a dentist") == "you work as a dentist"
expect said("be", "a coward") == "you are a coward"
expect said("be", "an only child") == "you don't have a sibling"
expect said("be", "Dave") == "you are called Dave" and said("be", "French") == "you are French"
expect said("have", "a big dog called rex") == "you have a dog; your dog is called Rex"
expect said("hate", "my job") == "you don't like your job"
expect said("live", "in saltby with a friend") == "you live in Saltby"
expect said("love", "it") == "" and said("be", "") == ""

test "these say the same thing" {
  (a, b) = (facts_of("adore", "olives"), facts_of("like", "an olive"))
  expect a[0].implies(b[0]) and b[0].implies(a[0])
}

test "the first of these is one way of being the second" {
  (a, b) = each(
    (facts_of("be", "a very good veterinarian"), facts_of("work", "as a vet in town")),
    (facts_of("own", "two little dogs"), facts_of("have", "a dog")),
  )
  expect a[0].implies(b[0]) and not b[0].implies(a[0])
}

test "a country or a kind of house doesn't rule out a town" {
  place = facts_of("live", each("in Peru", "in a lighthouse"))
  expect not facts.conflicts(place[0], facts_of("live", "in Saltby")[0])
}

test "how well you do something doesn't make it your job" {
  pastime = each("cook", "driver", "gardener", "baker", "writer")
  skill = each("a terrible", "a keen", "a very bad", "an amateur", "a good")
  expect said("be", "{skill} {pastime}") == "you are {skill} {pastime}"
  expect facts_of("be", each("a {pastime}", "a hotel {pastime}"))[0].verb == "work as"
}

test "having something of somebody isn't having them, unless it's a number of them" {
  (noun, plural) = each(("dog", "dogs"), ("child", "children"), ("sister", "sisters"))
  (start, is_owned) = each(
    ("a fear", false),
    ("a deep horror", false),
    ("a photo", false),
    ("a lot", true),
    ("a couple", true),
  )
  expect facts_of("have", "{start} of {plural}")[0].implies(having([], noun)) == is_owned
}

// Region by region, and apart from the game's list, so that a gap there shows.
const peoples = """
  Canadian American Mexican Guatemalan Belizean Honduran Salvadoran Nicaraguan Costa_Rican
  Panamanian Cuban Jamaican Haitian Dominican Bahamian Barbadian Grenadian Antiguan Kittitian
  Saint_Lucian Vincentian Trinidadian Colombian Venezuelan Guyanese Surinamese Ecuadorian Peruvian
  Brazilian Bolivian Paraguayan Uruguayan Chilean Argentinian

  Icelandic Irish British English Scottish Welsh Norwegian Swedish Finnish Danish Dutch Belgian
  Luxembourgish French Monegasque Andorran Spanish Portuguese Italian Sammarinese Maltese Swiss
  Liechtensteiner German Austrian Czech Slovak Polish Hungarian Slovenian Croatian Bosnian Serbian
  Montenegrin Kosovar Albanian Macedonian Greek Cypriot Bulgarian Romanian Moldovan Ukrainian
  Belarusian Lithuanian Latvian Estonian Russian

  Moroccan Algerian Tunisian Libyan Egyptian Sudanese South_Sudanese Chadian Nigerien Malian
  Mauritanian Senegalese Gambian Cape_Verdean Bissau-Guinean Guinean Sierra_Leonean Liberian Ivorian
  Burkinabé Ghanaian Togolese Beninese Nigerian Cameroonian Central_African Equatoguinean Santomean
  Gabonese Congolese Eritrean Djiboutian Ethiopian Somali Kenyan Ugandan Rwandan Burundian Tanzanian
  Angolan Zambian Malawian Mozambican Zimbabwean Botswanan Namibian South_African Basotho Swazi
  Malagasy Comorian Mauritian Seychellois

  Turkish Georgian Armenian Azerbaijani Syrian Lebanese Israeli Palestinian Jordanian Iraqi Kuwaiti
  Saudi Bahraini Qatari Emirati Omani Yemeni Iranian Afghan Turkmen Uzbek Tajik Kyrgyz Kazakh
  Pakistani Indian Nepali Bhutanese Bangladeshi Sri_Lankan Maldivian Burmese Thai Laotian Cambodian
  Vietnamese Malaysian Singaporean Bruneian Indonesian Timorese Filipino Chinese Taiwanese Mongolian
  Korean Japanese

  Australian Papuan Fijian Samoan Tongan Tuvaluan Nauruan Palauan Micronesian Marshallese I-Kiribati
  Ni-Vanuatu a_New_Zealander a_Solomon_Islander
  """

test "the word for any country's people is a description" {
  for people in peoples.words().map(word => word.replace("_", " ")) {
    expect said("be", people) == "you are {people}"
  }
}

test "a phrase isn't always its last noun" {
  ride = ride_at(:letter)
  expect after(ride, "I'm a terrible cook").slips == []
  expect after(ride, "I have a fear of children. I have no children").slips == []
}

test "being Brazilian isn't being called that" {
  ride = ride_at(:teeth)
  expect story_of(after(ride, "Yes. I'm Brazilian")).has("you are Brazilian")
  expect story_of(after(ride, "Yes. My brother is Peruvian")).has("your brother is Peruvian")
  expect after(ride, "Yes. I'm {each("Brian", "Julian", "Jordan", "Chad", "Finn")}").slips.size == 1
}

test "being a bit tired isn't a job" {
  var ride = ride_at(:job)
  expect say(edit ride, "I'm a bit tired").starts_with("[Taken as said: you are a bit tired.]")
  expect ride.slips == [] and asked(ride) == "What do you do for a living?"
}
