// A tour of the package: typing, normalizing, splitting, and adding to the tables.

import viettone { Composer, Keyboard, Onset, Tables, normalize, standard_tables, telex, vni }

// An editor would insert what press returns, and draw the preview after it.
fn type_slowly(keyboard: Keyboard, keys: Str) {
  var composer = Composer.new(keyboard), document = ""
  for key in keys.chars {
    document.add(composer.press(key))
    Console.print("  {key}  {document}[{composer.preview()}]")
  }

  Console.print("     {document}{composer.finish()}")
}

fn main() {
  keyboard = Keyboard { scheme: telex, convention: :traditional }
  Console.print(keyboard.compose("Tooi gox tieengs Vieetj treen Windows."))

  Console.print("The mark moves as letters arrive:")
  type_slowly(keyboard, "an tofan")

  text = "Hòa bình và sức khỏe"
  Console.print("Modern marks: {normalize(text, :modern, standard_tables)}")
  Console.print("VNI keys: {Keyboard { scheme: vni, convention: :modern }.keystrokes(text)}")

  if standard_tables.split("nghiệp") is some(parts) {
    Console.print("Parts: {parts.onset} + {parts.vowels} + {parts.ending}, {parts.tone.name} tone")
  }

  // Some place names in the Central Highlands begin with kr.
  onsets = viettone.standard_onsets + [Onset { letters: "kr" }]
  tables = Tables.new(onsets, viettone.standard_vowels, viettone.standard_endings)
  highland = Keyboard { ..keyboard, tables }
  Console.print("Without kr: {keyboard.compose("Kroong")}. With it: {highland.compose("Kroong")}.")
}
