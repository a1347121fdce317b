// Which dialog is open.

pub type Dialog = puzzles | album | print | help

pub var shown: Dialog? = none

pub fn open(wanted: Dialog) { @shown = wanted }
pub fn close() { @shown = none }
