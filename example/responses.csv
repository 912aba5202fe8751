id,text
R1,"Dear Minister, please keep our town library open on Sundays. Families and students depend on it."
R2,The bypass should be built before any more houses.
R3,"Dear Minister, please keep our town library open on Sundays! Families and pensioners depend on it."
R4,"dear minister - please keep our village library open on Sundays, families and pensioners depend on it"
R5,Close the library and repair the roads.
