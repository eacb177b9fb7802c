// Compiles the formulas of a report's computed columns, fills in its rows and explains its cells.
