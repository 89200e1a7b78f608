// Draws characters into a painted isometric background, behind its pillars, arches and doors.

pub module
