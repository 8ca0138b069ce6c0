// Words for peoples and faiths, which take a capital without being anybody's name.
import ./words { word_set }

// No ending tells Brazilian from Brian, so these have to be listed.
const listed = word_set("""
  afghan african albanian algerian american andorran angolan antiguan argentine argentinean
  argentinian armenian asian australian austrian azerbaijani azeri bahamian bahraini bajan
  bangladeshi barbadian barbudan basotho batswana belarusian belgian belizean bissau-guinean
  bolivian bosnian botswanan brazilian bruneian buddhist bulgarian burkinabe burkinabè burkinabé
  burundian cambodian cameroonian canadian catholic chadian chilean christian colombian comoran
  comorian croat croatian cuban cypriot czech djiboutian dominican dutch ecuadorean ecuadorian
  egyptian emirati equatoguinean eritrean estonian ethiopian european fijian filipina filipino
  french gambian georgian german ghanaian greek greenlandic grenadian guatemalan guinean haitian
  herzegovinian hindu honduran hungarian i-kiribati icelandic indian indonesian iranian iraqi
  israeli italian ivorian jamaican jordanian kazakh kazakhstani kenyan kiribati kittitian korean
  kosovan kosovar kuwaiti kyrgyz kyrgyzstani lao laotian latvian liberian libyan liechtensteiner
  lithuanian luxembourger macedonian madagascan malagasy malawian malaysian maldivian malian
  mauritanian mauritian mexican micronesian moldovan monacan monegasque mongolian montenegrin
  monégasque moroccan mosotho motswana mozambican muslim namibian nauruan nepali nevisian ni-vanuatu
  nicaraguan nigerian nigerien norwegian omani pakistani palauan palestinian panamanian papuan
  paraguayan persian peruvian qatari romanian russian rwandan salvadoran salvadorean salvadorian
  samoan santomean saudi serb serbian seychellois singaporean slovak slovakian slovene slovenian
  somali somalian swazi swiss syrian tajik tajikistani tanzanian thai tobagonian tongan trinidadian
  tunisian turkmen tuvaluan ugandan ukrainian uruguayan uzbek uzbekistani vanuatuan venezuelan
  vincentian welsh yemeni zambian zimbabwean
  """)

pub fn is_origin(word: Str) -> Bool {
  listed.has(word) or word.ends_with("ish") or word.ends_with("ese")
}
