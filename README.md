# Computed report columns
A library for C++ that compiles users' column formulas, fills in rows with exact decimals, and traces each blank result to its cause.
