// Types and normalizes Vietnamese, with each tone mark on the vowel that a convention calls for.

pub module

import ./src/composer
import ./src/foreign_words
import ./src/keyboard
import ./src/letters
import ./src/normalizing
import ./src/scheme
import ./src/standard
import ./src/syllable
import ./src/tables

pub type Tone = letters.Tone
pub type Convention = syllable.Convention
pub type Parts = syllable.Parts

pub type Tables = tables.Tables
pub type Onset = tables.Onset
pub type Vowels = tables.Vowels
pub type Ending = tables.Ending
pub type TableError = tables.TableError

pub type Keyboard = keyboard.Keyboard
pub type Untypable = keyboard.Untypable
pub type Composer = composer.Composer
pub type Scheme = scheme.Scheme
pub type SchemeError = scheme.SchemeError
pub type BadEscapeKey = scheme.BadEscapeKey
pub type BadForeignWord = foreign_words.BadForeignWord

// The two common key schemes. For "Việt", Telex types "Vieetj" and VNI types "Vie6t5".
pub const telex: Scheme = scheme.telex
pub const vni: Scheme = scheme.vni

// The tables of standard spelling, and the rows that they're made from, for those who want to add
// their own.
pub const standard_tables: Tables = standard.standard_tables
pub const standard_onsets: List<Onset> = standard.standard_onsets
pub const standard_vowels: List<Vowels> = standard.standard_vowels
pub const standard_endings: List<Ending> = standard.standard_endings

// Returns the text with its Vietnamese letters composed (NFC), and each syllable's mark where the
// convention puts it. Words that aren't valid syllables keep their marks where they are, and all
// other characters come back exactly as given. So does an address, which runs from "://" to the
// next white space, double quote or angle bracket.
pub fn normalize(text: Str, convention: Convention, valid: Tables) -> Text {
  normalizing.normalize(text, convention, valid)
}
