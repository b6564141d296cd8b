// Returns how well a dotted name fits each of the parameters, which have spaces between them.
fn fits(argument: Str, parameters: Str) -> List<Int> {
  vocabulary = Vocabulary.of(parameters.words().map(word => copy word))
  name = Name.of(argument.split('.').map(part => copy part)) else panic("it's uninformative")
  List.filled_by(vocabulary.parameters.size, at => Int(vocabulary.fit(vocabulary.read(name), at)))
}

test "the same words fit fully, in any order and style" {
  argument = each("bucket_angle", "angleBucket", "self.bucket_angle", "arm.bucket.angle")
  expect fits(argument, "boom_angle bucket_angle load") == [11, 100, 0]
}

test "a word that tells parameters apart outweighs one that they share" {
  expect fits("bucket", "boom_angle bucket_angle") == [0, 80]
  expect fits("angle", "boom_angle bucket_angle") == [20, 20]
  expect fits("angle", "boom_angle bucket_length") == [50, 0]
  expect fits("bucket_angle", "boom_angle stick_angle bucket_angle bucket_length")
    == [8, 8, 100, 18]
}

test "stray words dilute a fit, unless they're the owner's" {
  expect fits("file_size", "file mode") == [50, 0]
  expect fits("new_boom_angle", "boom_angle load") == [66, 0]
  expect fits("config.boom_angle", "boom_angle load") == [100, 0]
  expect fits("pressure", "boom_angle load") == [0, 0]
}

test "a word matches its abbreviation, if only one word could be meant" {
  expect fits("boom_len", "boom_length load") == [100, 0]
  expect fits("angles", "ang load") == [100, 0]
  expect fits("path", "paths path") == [0, 100]
  expect fits("pos", "position posture") == [0, 0]
  expect fits("bo", "boom load") == [0, 0]
  expect fits("pin_100", "link_1000 load") == [0, 0]
}

test "letters and numbers tell related names apart" {
  expect fits("link_b", "link_a link_b") == [11, 100]
  expect fits("p2.x", "x1 y1 x2 y2") == [33, 0, 100, 33]
}

test "a name that spells one of the parameters that differ only in filler words fits no other" {
  expect fits(each("oil_temp", "self.oilTemp", "pump.OIL_TEMP"), "oil_temp oil_bar oil temp_oil")
    == [100, 0, 0, 0]
  expect fits("OIL_TEMP", "oil_temp oilTemp oil_bar oil_level") == [100, 100, 0, 5]
}

test "nor does one that spells one of those that differ only in a repeated word" {
  expect fits(each("pin_to_pin", "self.pinToPin"), "pin_to_pin pin_to") == [100, 0]
  expect fits(each("pin_to", "PIN_TO"), "pin_to_pin pin_to") == [0, 100]
}

test "nor does one that ends in exactly one of those that have just the same words" {
  expect fits("oil_temp", "oil_temp oilTemp oil_bar oil_level") == [100, 0, 0, 5]
  expect fits(each("D_rod", "cylinder.D_rod"), "D_rod d_rod _d_rod") == [100, 0, 0]
  expect fits(each("D_ROD", "dRod", "D.rod", "tmp_D_rod"), "D_rod d_rod") == [100, 100]
}

test "elsewhere, filler words, repeats and case are ignored" {
  expect fits(each("oil", "oil.temp", "tmp_oil_temp", "oil_value"), "oil_temp oil_bar")
    == [100, 100]
  expect fits("oil_bar", "oil_temp load") == [100, 0]
  expect fits("pin_to_to", "pin_to_pin pin_to") == [100, 100]
  expect fits(each("pin_to_pin", "Pin_to"), "pin_to load") == [100, 0]
}

expect fits("boom", "value _") == [0, 0]

// Names that are made of these often differ in just one way.
table Piece | text: Str {
  theta     | "theta"
  capital   | "Theta"
  dot       | "dot"
  dots      | "dots"
  letter    | "d"
  number    | "1"
  filler    | "Tmp"
  gap       | "_"
}

test "a parameter's own name fits no other as well" (drawn: List<List<Piece>>) {
  var parameters = List<Text>()
  for pieces in drawn {
    parameters.push_unique(pieces.map(piece => copy piece.text).join(""))
  }

  vocabulary = Vocabulary.of(parameters)
  for own, parameter in parameters {
    name = Name.of([parameter]) else continue
    for other in 0..parameters.size {
      expect (vocabulary.fit(vocabulary.read(name), other) == 100) == (other == own)
    }
  }
}

test "a parameter's own name always fits it fully" (first: Text, others: List<Text>) {
  name = Name.of([first]) else return
  vocabulary = Vocabulary.of([first] + others)
  expect vocabulary.fit(vocabulary.read(name), 0) == 100
}
