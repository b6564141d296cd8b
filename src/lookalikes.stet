// Fillers, repeats, case and underscores count only where they're all that tells two parameters
// apart. Such parameters are lookalikes. Both a name's fit and its votes go by what's found here.
import ./names { Name, Spelling }

// The lookalikes among one function's parameters. Most functions have none.
pub type Lookalikes {
  twins: Set<List<Text>> = Set(),  // All the words of each parameter that has a twin.
  restyled: Set<Text> = Set(),     // Each parameter that has a restyling.
}

// Whether it has just those of the chosen parameters that have a twin or a restyling among them
// all.
pub spec fn Lookalikes.has_just(self, chosen: [Spelling], parameters: [Spelling]) -> Bool {
  opaque
  (every all_words: List<Text> {
    @twins.has(all_words) == any each in chosen {
      each.all_words == all_words and any other in parameters { each.is_twin_of(other) }
    }
  })
    and every text: Text {
      @restyled.has(text) == any each in chosen {
        each.text == text and any other in parameters { each.is_restyling_of(other) }
      }
    }
}

pub fn Lookalikes.among(parameters: [Spelling]) -> Lookalikes {
  claim result.has_just(parameters, parameters)

  by_words = parameters.group_by(each => each.words)
  var found = Lookalikes {}
  for at, each in parameters {
    invariant found.has_just(parameters[..at], parameters)

    alike = by_words.get(each.words) else panic("every parameter is in a group")
    prove every other in alike { parameters.has(other) }
    prove every other in parameters { other.words != each.words or alike.has(other) }
    if alike.any(other => each.is_twin_of(other)) { found.twins.add(each.all_words) }
    if alike.any(other => each.is_restyling_of(other)) { found.restyled.add(each.text) }
  }

  found
}

// A name that spells one of `oil_temp, oil_bar` says that it isn't the other. Where they differ
// only in style, as `D_rod, d_rod` do, it has to be exact.
pub fn Lookalikes.rules_out(self, name: Spelling, parameter: Spelling) -> Bool {
  (name.is_twin_of(parameter) and @twins.has(name.all_words))
    or (name.is_restyling_of(parameter) and @restyled.has(name.text))
}

// What other callers' names are compared by.
pub data NameKey { words: List<Text>, exact_text: Text? }

// `liftAngle`, `self.lift_angle`, `lift.angle` and `tmp_lift_angle` all have the same key, unless
// one of them spells a lookalike.
pub fn Lookalikes.key_of(self, name: Name) -> NameKey {
  Spelling { text, all_words, words } = name.last_part
  NameKey {
    words: name.owner_words + if @twins.has(all_words) { all_words } else { words },
    exact_text: if @restyled.has(text) { text } else { none },
  }
}
