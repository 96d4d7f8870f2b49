# stiff

Integrates equations that mix very fast and very slow changes, with or without algebraic constraints.
