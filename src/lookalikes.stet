// Fillers, repeats, case and underscores count only where they're all that tells two parameters
// apart. Such parameters are lookalikes. Both a name's fit and its votes go by what's found here.
import ./names { Name, Spelling }

// The lookalikes among one function's parameters. Most functions have none.
pub type Lookalikes {
  twins: Set<List<Text>> = Set(),  // All the words of each parameter that has a twin.
  restyled: Set<Text> = Set(),     // Each parameter that has a restyling.
}

pub fn Lookalikes.among(parameters: [Spelling]) -> Lookalikes {
  var found = Lookalikes {}
  for _, alike in parameters.group_by(each => each.words) {
    for each in alike {
      if alike.any(other => each.is_twin_of(other)) { found.twins.add(each.all_words) }
      if alike.any(other => each.is_restyling_of(other)) { found.restyled.add(each.text) }
    }
  }

  found
}

// A name that spells one of `oil_temp, oil_bar` says that it isn't the other. Where they differ
// only in style, as `D_rod, d_rod` do, it has to be exact.
pub fn Lookalikes.rules_out(self, name: Spelling, parameter: Spelling) -> Bool {
  (name.is_twin_of(parameter) and @twins.has(name.all_words))
    or (name.is_restyling_of(parameter) and @restyled.has(name.text))
}

// What other callers' names are compared by.
pub data NameKey { words: List<Text>, exact_text: Text? }

// `liftAngle`, `self.lift_angle`, `lift.angle` and `tmp_lift_angle` all have the same key, unless
// one of them spells a lookalike.
pub fn Lookalikes.key_of(self, name: Name) -> NameKey {
  Spelling { text, all_words, words } = name.last_part
  NameKey {
    words: name.owner_words + if @twins.has(all_words) { all_words } else { words },
    exact_text: if @restyled.has(text) { text } else { none },
  }
}
