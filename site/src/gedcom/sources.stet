// Reads what a GEDCOM file says of its sources.
