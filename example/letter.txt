Dear Minister, please keep our town library open on Sundays. Families and students depend on it.
