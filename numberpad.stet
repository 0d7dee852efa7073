// Text entry on a few keys, by repeated tapping or by prediction from a word list.

pub module

import ./dictionary
import ./layout

pub type Cycle = layout.Cycle

pub type KeyCode = layout.KeyCode
pub type Layout = layout.Layout
pub type LayoutError = layout.LayoutError
pub type Dictionary = dictionary.Dictionary
pub type WordError = dictionary.WordError
