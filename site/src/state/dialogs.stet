// Which dialog is open.

pub type Dialog = puzzles | album | save | help

pub var shown: Dialog? = none

pub fn open(wanted: Dialog) { @shown = wanted }
pub fn close() { @shown = none }
