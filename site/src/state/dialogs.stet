// Which dialog is open.

pub type Dialog = puzzles | print

pub var shown: Dialog? = none

pub fn open(wanted: Dialog) { @shown = wanted }
pub fn close() { @shown = none }
