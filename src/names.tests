pub fn name_keys_from(name_list: Str) -> Set<Text> {
  NameList.parse(name_list, Lexicon.parse("")).name_keys
}
