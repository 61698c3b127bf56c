// What things are called, and the colors that go with the names.
import ./rules/inspection { Fault }
import ./rules/market { Market }

// An awning's place in its market decides its color.
pub type Color = red | blue | green | orange | purple | teal

pub fn color_of(awning: Size) -> Color { Color.all[awning] }

// No market has two of one cloth, so the name doesn't rely on telling colors apart.
pub fn awning_name(market: Market, awning: Size) -> Text {
  "{color_of(awning).name} {market.awnings[awning].cloth.name}"
}

pub fn awning_title(market: Market, awning: Size) -> Text {
  name = awning_name(market, awning)
  name[..1].upper_ascii() + name[1..]
}

pub fn lamppost_letter(lamppost: Size) -> Text { "{Char(u8('A' + lamppost))}" }

pub type Heap = large | medium | small | long

pub table Produce | heap: Heap | color: Literal | accent: Literal {
  mangoes         | :medium    | "#f7b733"      | "#e2711d"
  chilies         | :long      | "#d7261e"      | "#7c130e"
  limes           | :small     | "#8cc63f"      | "#4a7a17"
  cabbages        | :large     | "#b5db8a"      | "#5c9440"
  tomatoes        | :medium    | "#e8412c"      | "#2f6b25"
  eggplants       | :long      | "#64328a"      | "#2f1544"
  onions          | :small     | "#f6efe0"      | "#b3a284"
  pumpkins        | :large     | "#ee8a1f"      | "#9a4a0b"
  mackerel        | :long      | "#b9cad6"      | "#4e6b80"
  mangosteens     | :medium    | "#6b2347"      | "#8fbf4d"
  longans         | :small     | "#cfa25d"      | "#85602a"
  melons          | :large     | "#3f8f45"      | "#1c4f24"
  bananas         | :long      | "#f6d93b"      | "#a8860f"
  oranges         | :medium    | "#f78b1e"      | "#a8500a"
  lychees         | :small     | "#e8607a"      | "#9c2740"
  coconuts        | :large     | "#8a5a35"      | "#43270f"
  beans           | :long      | "#5aa83c"      | "#2a5e1a"
  guavas          | :medium    | "#c4dd72"      | "#6f8f2a"
}

// Each market starts at its own place in the table, and has no more baskets than that has rows.
pub fn produce_in(market: Market, basket: Size) -> Produce {
  Produce.all[(market.name.size + basket) % Produce.all.size]
}

// A basket gets just its name, since many are often listed together under one sentence.
pub fn describe(market: Market, fault: Fault) -> Text {
  match fault {
    :off_post(i) => "The fixed part of the {awning_name(market, i)} doesn't cover its post."
    :unhinged(i) => "The {awning_name(market, i)} needs a hinge across it."
    :unshaded(i) => produce_in(market, i).name
    :on_track(i) => "The {awning_name(market, i)} is in the train's way."
    :on_lamppost(i, j) => "The {awning_name(market, i)} hits lamppost {lamppost_letter(j)}."
    :clash(i, j) =>
      "The {awning_name(market, i)} and the {awning_name(market, j)} fold into each other."
  }
}
