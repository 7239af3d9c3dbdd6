// Finds the best wordings of an advertisement that fit its space.

pub module
