// Types and normalizes Vietnamese, with each tone mark on the vowel that a convention calls for.

pub module

import ./src/letters

pub type Tone = letters.Tone
