// The examples that README.md gives of words that are changed with no warning.

import viettone { normalize, standard_tables, telex, vni }
import ./helpers { traditional }

test "a foreign word that reads as a syllable is respelled, with any list or escape key" {
  expect normalize("Noé più", :traditional, standard_tables) == "Nóe pìu"
  expect normalize(`\Noé \più`, :traditional, standard_tables) == `\Nóe \pìu`

  listed = telex.with_foreign_words(["Noe", "piu"])
  typist = traditional(each(telex, listed, listed.with_escape('\\')))
  expect typist.compose(typist.keystrokes("Noé più")) == "Nóe pìu"
}

test "a code or a word loses the keys that are taken for tones" {
  expect traditional(vni).compose("A320 U23 i10") == "A Ủ i"
  expect traditional(telex).compose("Paris Marz") == "Pái Ma"
}

test "the list or the escape key protects such a word" {
  expect traditional(vni.with_foreign_words(["a320"])).compose("A320 U23 i10") == "A320 Ủ i"
  expect traditional(telex.with_foreign_words(["marz"])).compose("Paris Marz") == "Pái Marz"
  expect traditional(vni.with_escape('\\')).compose(`\A320 \U23 \i10`) == "A320 U23 i10"
  expect traditional(telex.with_escape('\\')).compose(`\Paris \Marz`) == "Paris Marz"
}
